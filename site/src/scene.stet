// Draws the world, from back to front.
import browser
import gpu
import graphics as g
import shading { Camera2d, Vec2, black, white }
import ./backdrop { Backdrop }
import ./camera { Projection }
import ./faults { Scar, add_active_fault, find_scars }
import ./grains { Grain, Pour, Spotlight, list_grains, list_shavings }
import ./panels { panel_at }
import ./rig
import ./runs { Edition, Exhibit }
import ./sandbox
import ./shapes { Stroke, add_ring, draw_plates, draw_strokes }
import ./timeline
import ./tools { add_brush, blade_plates }
import ./tracing { ring_radius }
import ./world { Showcase, World }

// One run's grains and scars, which are only worked out again when its sand has changed.
type Pile {
  grains: gpu.Buffer<Grain>,
  shavings: gpu.Buffer<Grain>,
  scars: List<Scar>,
  edition: Edition,
}

fn Pile.new(exhibit: Exhibit) -> Pile {
  (timeline, colors) = (exhibit.timeline, exhibit.paintwork.cell_colors(exhibit.timeline))
  Pile {
    grains: gpu.Buffer.of(list_grains(timeline, colors)),
    shavings: gpu.Buffer.of(list_shavings(timeline, colors)),
    scars: find_scars(timeline.box()),
    edition: exhibit.edition(),
  }
}

// There's a pile for each of the world's showcases, in their order, so the first is the live run's.
pub type Scene { piles: List<Pile> = [] }

pub fn Scene.new() -> Scene { Scene {} }

fn Scene.catch_up(edit self, showcases: [Showcase]) {
  @piles.truncate(showcases.size)
  for k, showcase in showcases {
    if k == @piles.size {
      @piles.push(Pile.new(showcase.exhibit))
    } else if @piles[k].edition != showcase.exhibit.edition() {
      @piles[k] = Pile.new(showcase.exhibit)
    }
  }
}

pub fn Scene.draw(edit self, world: World, canvas: HTMLCanvasElement) {
  (showcases, rig) = (world.showcases(), world.rig())
  @catch_up(showcases)
  backdrop = Backdrop {
    horizon: rig.view.origin.y,
    uplift: world.live.timeline.travel / F32(sandbox.full_travel),
    time: world.time,
  }

  g.Frame.new(canvas).render_to_screen(black, (edit pass) => {
    pass.camera = Camera2d { top_left: Vec2.zero(), size: world.camera.window }
    pass.fill(pixel => backdrop.color_at(pixel.position_2d()))
    for k, showcase in reverse showcases { @piles[k].draw_box(edit pass, showcase) }
    @piles[0].draw_strip(edit pass, world.camera.on_strip(), world.spotlight)
    draw_plates(edit pass, rig.handle())
    draw_strokes(edit pass, @strokes(world, showcases))
    if world.blade() is some(edge) { draw_plates(edit pass, blade_plates(edge, rig.view)) }
  })
}

fn Pile.draw_box(self, edit pass: g.RenderPass, showcase: Showcase) {
  (timeline, view, spotlight) = (showcase.exhibit.timeline, showcase.view, showcase.spotlight)
  (rig, progress) = (showcase.rig(), timeline.progress())
  pour = Pour { seconds: showcase.since_pour, depth: F32(timeline.box().sand.depth) }
  draw_plates(edit pass, [rig.pane()])
  pass.draw_quads(
    @grains,
    :alpha,
    grain => grain.quad_in_box(view, progress, pour),
    (pixel, grain) => grain.color_in_box(pixel, view, spotlight),
  )
  draw_plates(edit pass, rig.plates())
}

fn Pile.draw_strip(self, edit pass: g.RenderPass, strip: Projection, spotlight: Spotlight) {
  pass.draw_quads(
    @grains,
    :alpha,
    grain => grain.quad_in_strip(strip),
    (pixel, grain) => grain.color_in_strip(pixel, strip, spotlight),
  )
  pass.draw_quads(
    @shavings,
    :alpha,
    grain => grain.quad_in_strip(strip),
    (pixel, grain) => grain.color_as_shaving(pixel),
  )
}

// Adds the faults and the ties that lie over its box.
fn Pile.add_to_box(self, edit strokes: List<Stroke>, showcase: Showcase, time: F32) {
  (timeline, view) = (showcase.exhibit.timeline, showcase.view)
  for scar in @scars { scar.add_to_box(edit strokes, timeline, view) }
  if showcase.since_pour > grains.pour_seconds {
    add_active_fault(edit strokes, timeline, view, time)
  }

  if not showcase.is_kept { showcase.rig().add_markings(edit strokes) }
  showcase.exhibit.paintwork.add_ties(edit strokes, timeline, view)
}

fn Scene.strokes(self, world: World, showcases: [Showcase]) -> List<Stroke> {
  (box, strip) = (world.camera.on_box(), world.camera.on_strip())
  var all = List<Stroke>()
  for k, showcase in reverse showcases { @piles[k].add_to_box(edit all, showcase, world.time) }
  for scar in @piles[0].scars { scar.add_to_strip(edit all, strip) }
  if world.tool is :paint and not world.is_at_wall() and world.live_pointer() is some(at) {
    add_brush(
      edit all,
      at,
      panel_at(world.camera, at).view(world.camera),
      world.live.paintwork.next_paint(),
    )
  }

  world.dust.add_to(edit all, box)
  if world.trace() is some(trace) {
    trace.add_threads(edit all, world.live.timeline, world.camera, world.time)
  }

  for ring in world.rings() {
    // The kept box isn't dimmed, so a ring needs a dark edge to show on a pale bed.
    add_ring(edit all, ring, ring_radius + 1.5, black.opaque())
    add_ring(edit all, ring, ring_radius, white.opaque())
  }

  all
}
