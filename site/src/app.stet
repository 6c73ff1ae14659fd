// The page: it passes input to the world, and steps and draws it on each frame.
import browser
import gpu
import graphics
import shading { Vec2, vec2 }
import viewport
import widgets/shortcuts
import widgets/tooltips
import ./bed_editor { BedEditor }
import ./beds { Recipe }
import ./captions { Nameplates, Notes, StripCaption }
import ./header { Header }
import ./legend { Legend }
import ./marker_labels { MarkerTags }
import ./saved_run
import ./scene { Scene }
import ./toolbar { Order, Toolbar, commands }
import ./tour { Tour }
import ./trace_tag { TraceTag }
import ./world { World }

var screen: HTMLCanvasElement? = none
var has_gpu: Bool? = none

var world = opening_world()
var tour: Tour? = if @world.kept is none { Tour.new(:thrust_belt) } else { none }

// Nothing else writes to storage, so the claim on that function covers the whole page.
claim never uses Storage.set except [saved_run.obey_and_save]

// With no run from before, the page opens partway through an experiment, so that there's a range to
// see at once.
fn opening_world() -> World {
  if saved_run.load() is some(run) { return World.beside(run) }
  World.new(Recipe.thrust_belt.beds(), travel: 75)
}

fn carry_out(order: Order) {
  // With no GPU there are no buttons, and a stray key mustn't replace a run that can't be seen.
  if @has_gpu == false { return }
  end_tour()
  saved_run.obey_and_save(edit @world, order)
}

// A browser may take its GPU away, as after a long sleep, and then have none for a while.
task find_gpu {
  loop {
    @has_gpu = await gpu.start()
    if @has_gpu == true {
      await gpu.lost()
      @has_gpu = none
    }

    await sleep(2s)
  }
}

task play {
  run while @has_gpu == true and @screen is some(canvas)

  var scene = Scene.new()
  var last_frame = await Window.next_frame()
  loop {
    now = await Window.next_frame()

    // A hidden tab gets no frames, so the gap is limited.
    seconds = F32(min(now - last_frame, 100.0) / 1000.0)
    last_frame = now
    graphics.resize_to_display(canvas)
    @world.resize(vec2(F32(max(canvas.client_width, 1)), F32(max(canvas.client_height, 1))))
    if edit @tour is some(tour) { tour.step(edit @world, seconds) }
    @world.step(seconds)
    scene.draw(@world, canvas)
  }
}

// With no GPU, no frame measures the window, but a short one still has to hide the figures. Its
// width only matters to the boxes.
task follow_height {
  run while @has_gpu != true
  restart on viewport.height

  @world.resize(vec2(@world.camera.window.x, F32(max(viewport.height, 1))))
}

// The bed that the tour was tracing mustn't stay lit.
fn end_tour() {
  if @tour.take() is not none { @world.single_out(none) }
}

fn pixel_of(event: PointerEvent) -> Vec2 { vec2(F32(event.x), F32(event.y)) }

view Page() {
  var keys = shortcuts.Listener()
  var is_laying_beds = false
  live shown = @world.camera.shown()

  <main
    class="dark"
    class.has-kept={@world.kept is not none}
    class.no-legend={not @shown.has_legend}
    class.no-hint={not @shown.has_hint}
    class.no-figures={not @shown.has_figures}
    on.pointerdown={end_tour()}
    on.keydown={
      end_tour()
      if @keys.press(event, commands) is some(order) { carry_out(order) }
    }
  >
    <canvas
      role="img"
      aria-label="Colored beds of sand in a glass box, which a wall pushes into mountains"
      class.at-wall={@world.is_at_wall()}
      on.mount={@screen = element}
      on.pointerdown={if event.button == 0 { @world.press(pixel_of(event), id: event.id) }}
      on.pointermove={@world.point(pixel_of(event), id: event.id)}
      on.pointerup={@world.release(id: event.id)}
      on.pointercancel={@world.release(id: event.id)}
      on.pointerleave={@world.point(none, id: event.id)}
    ></canvas>
    <Header world={@world}/>
    if @has_gpu == false {
      <p class="no-gpu" role="alert">"This page needs WebGPU."</p>
    } else {
      <StripCaption world={@world}/>
      <Nameplates world={@world}/>
      <Notes world={@world} is_unsaved={saved_run.is_unsaved}/>
      <Legend world={@world} on.single_out={@world.single_out(value)}/>
      <MarkerTags world={@world}/>
      <TraceTag world={@world}/>
      <Toolbar world={@world} on.order={carry_out(value)} on.open_beds={@is_laying_beds = true}/>
    }
    if @is_laying_beds {
      <BedEditor
        beds={@world.live.timeline.box().beds}
        wet={@world.live.timeline.box().wet}
        on.lay={@world.lay(value)}
        on.pour={@world.pour(value)}
        on.wet={@world.set_wet(value.0, value.1)}
        on.close={@is_laying_beds = false}
      />
    }
    <tooltips.Tooltips/>
  </main>
}
