// Draws the world, from back to front.
import browser
import gpu
import graphics as g
import shading { Camera2d, Vec2, black, white }
import ./backdrop { Backdrop }
import ./camera { Projection }
import ./faults { Scar, add_active_fault, find_scars }
import ./grains { Grain, Pour, Spotlight, list_grains, list_shavings }
import ./paintwork { Paintwork }
import ./panels { panel_at }
import ./rig { Rig }
import ./runs { Edition, Exhibit }
import ./sandbox
import ./shapes { Stroke, add_ring, draw_plates, draw_strokes }
import ./timeline { Timeline }
import ./tools { add_brush, blade_plates }
import ./tracing { ring_radius }
import ./world { World, long_ago }

// One run's grains and scars, which are only worked out again when its sand has changed.
type Pile {
  grains: gpu.Buffer<Grain>,
  shavings: gpu.Buffer<Grain>,
  scars: List<Scar>,
  edition: Edition,
}

fn Pile.new(exhibit: Exhibit) -> Pile {
  (timeline, colors) = (exhibit.timeline, exhibit.paintwork.cell_colors(exhibit.timeline))
  Pile {
    grains: gpu.Buffer.of(list_grains(timeline, colors)),
    shavings: gpu.Buffer.of(list_shavings(timeline, colors)),
    scars: find_scars(timeline.box()),
    edition: exhibit.edition(),
  }
}

pub type Scene { live: Pile, kept: Pile? = none }

pub fn Scene.new(world: World) -> Scene {
  Scene { live: Pile.new(world.live) }
}

fn Scene.catch_up(edit self, world: World) {
  if @live.edition != world.live.edition() {
    @live = Pile.new(world.live)
  }

  kept = world.kept else {
    @kept = none
    return
  }

  if @kept?.edition != kept.exhibit.edition() { @kept = Pile.new(kept.exhibit) }
}

pub fn Scene.draw(edit self, world: World, canvas: HTMLCanvasElement) {
  @catch_up(world)
  rig = world.rig()
  backdrop = Backdrop {
    horizon: rig.view.origin.y,
    uplift: world.live.timeline.travel / F32(sandbox.full_travel),
    time: world.time,
  }

  g.Frame.new(canvas).render_to_screen(black, (edit pass) => {
    pass.camera = Camera2d { top_left: Vec2.zero(), size: world.camera.window }
    pass.fill(pixel => backdrop.color_at(pixel.position_2d()))
    if @kept is some(pile) and world.kept is some(kept) {
      pile.draw_box(edit pass, kept.exhibit.timeline, world.camera.on_kept(), long_ago, Spotlight {})
    }

    @live.draw_box(edit pass, world.live.timeline, rig.view, world.since_pour, world.spotlight)
    @live.draw_strip(edit pass, world.camera.on_strip(), world.spotlight)
    draw_plates(edit pass, rig.handle())
    draw_strokes(edit pass, @strokes(world))
    if world.blade() is some(edge) { draw_plates(edit pass, blade_plates(edge, rig.view)) }
  })
}

fn Pile.draw_box(
  self,
  edit pass: g.RenderPass,
  timeline: Timeline,
  view: Projection,
  since_pour: F32,
  spotlight: Spotlight,
) {
  (rig, progress) = (Rig.around(timeline, view), timeline.progress())
  pour = Pour { seconds: since_pour, depth: F32(timeline.box().sand.depth) }
  draw_plates(edit pass, [rig.pane()])
  pass.draw_quads(
    @grains,
    :alpha,
    grain => grain.quad_in_box(view, progress, pour),
    (pixel, grain) => grain.color_in_box(pixel, view, spotlight),
  )
  draw_plates(edit pass, rig.plates())
}

fn Pile.draw_strip(self, edit pass: g.RenderPass, strip: Projection, spotlight: Spotlight) {
  pass.draw_quads(
    @grains,
    :alpha,
    grain => grain.quad_in_strip(strip),
    (pixel, grain) => grain.color_in_strip(pixel, strip, spotlight),
  )
  pass.draw_quads(
    @shavings,
    :alpha,
    grain => grain.quad_in_strip(strip),
    (pixel, grain) => grain.color_as_shaving(pixel),
  )
}

fn Scene.strokes(self, world: World) -> List<Stroke> {
  (box, strip) = (world.camera.on_box(), world.camera.on_strip())
  var all = List<Stroke>()
  if @kept is some(pile) and world.kept is some(kept) {
    view = world.camera.on_kept()
    for scar in pile.scars { scar.add_to_box(edit all, kept.exhibit.timeline, view) }
    add_active_fault(edit all, kept.exhibit.timeline, view, world.time)
    kept.exhibit.paintwork.add_ties(edit all, kept.exhibit.timeline, view)
  }

  for scar in @live.scars {
    scar.add_to_box(edit all, world.live.timeline, box)
    scar.add_to_strip(edit all, strip)
  }

  if world.since_pour > grains.pour_seconds {
    add_active_fault(edit all, world.live.timeline, box, world.time)
  }

  world.rig().add_markings(edit all)
  world.live.paintwork.add_ties(edit all, world.live.timeline, box)
  if world.tool is :paint and not world.is_at_wall() and world.live_pointer() is some(at) {
    add_brush(
      edit all,
      at,
      panel_at(world.camera, at).view(world.camera),
      world.live.paintwork.next_paint(),
    )
  }

  world.dust.add_to(edit all, box)
  if world.trace() is some(trace) {
    trace.add_threads(edit all, world.live.timeline, world.camera, world.time)
  }

  for ring in world.rings() {
    // The kept box isn't dimmed, so a ring needs a dark edge to show on a pale bed.
    add_ring(edit all, ring, ring_radius + 1.5, black.opaque())
    add_ring(edit all, ring, ring_radius, white.opaque())
  }

  all
}
