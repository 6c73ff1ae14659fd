// Draws the world, from back to front.
import browser
import gpu
import graphics as g
import shading { Camera2d, Vec2, black }
import ./backdrop { Backdrop }
import ./faults { Scar, add_active_fault, find_scars }
import ./grains { Grain, Pour, list_grains, list_shavings }
import ./panels { panel_at }
import ./sandbox
import ./shapes { Stroke, draw_plates, draw_strokes }
import ./tools { add_brush, blade_plates }
import ./world { Edition, World }

// The grains and scars are only worked out again when the sand has changed.
pub type Scene {
  grains: gpu.Buffer<Grain>,
  shavings: gpu.Buffer<Grain>,
  scars: List<Scar>,
  edition: Edition,
}

pub fn Scene.new(world: World) -> Scene {
  colors = world.paintwork.cell_colors(world.timeline)
  Scene {
    grains: gpu.Buffer.of(list_grains(world.timeline, colors)),
    shavings: gpu.Buffer.of(list_shavings(world.timeline, colors)),
    scars: find_scars(world.timeline.box()),
    edition: world.edition(),
  }
}

pub fn Scene.draw(edit self, world: World, canvas: HTMLCanvasElement) {
  if @edition != world.edition() { self = Scene.new(world) }
  rig = world.rig()
  backdrop = Backdrop {
    horizon: rig.view.origin.y,
    uplift: world.timeline.travel / F32(sandbox.full_travel),
    time: world.time,
  }

  g.Frame.new(canvas).render_to_screen(black, (edit pass) => {
    pass.camera = Camera2d { top_left: Vec2.zero(), size: world.camera.window }
    pass.fill(pixel => backdrop.color_at(pixel.position_2d()))
    draw_plates(edit pass, [rig.pane()])
    @draw_sand(edit pass, world)
    draw_plates(edit pass, rig.plates())
    draw_strokes(edit pass, @strokes(world))
    if world.blade() is some(edge) { draw_plates(edit pass, blade_plates(edge, rig.view)) }
  })
}

fn Scene.draw_sand(self, edit pass: g.RenderPass, world: World) {
  (box, strip) = (world.camera.on_box(), world.camera.on_strip())
  pour = Pour { seconds: world.since_pour, depth: F32(world.timeline.box().sand.depth) }
  (progress, spotlight) = (world.timeline.progress(), world.spotlight)
  pass.draw_quads(
    @grains,
    :alpha,
    grain => grain.quad_in_box(box, progress, pour),
    (pixel, grain) => grain.color_in_box(pixel, box, spotlight),
  )
  pass.draw_quads(
    @grains,
    :alpha,
    grain => grain.quad_in_strip(strip),
    (pixel, grain) => grain.color_in_strip(pixel, strip, spotlight),
  )
  pass.draw_quads(
    @shavings,
    :alpha,
    grain => grain.quad_in_strip(strip),
    (pixel, grain) => grain.color_as_shaving(pixel),
  )
}

fn Scene.strokes(self, world: World) -> List<Stroke> {
  (box, strip) = (world.camera.on_box(), world.camera.on_strip())
  var all = List<Stroke>()
  for scar in @scars { scar.add_to(edit all, world.timeline, box, strip) }
  if world.since_pour > grains.pour_seconds {
    add_active_fault(edit all, world.timeline, box, world.time)
  }

  world.rig().add_markings(edit all)
  world.paintwork.add_ties(edit all, world.timeline, box)
  if world.tool is :paint and not world.is_at_wall() and world.pointer is some(at) {
    add_brush(
      edit all,
      at,
      panel_at(world.camera, at).view(world.camera),
      world.paintwork.next_paint(),
    )
  }

  world.dust.add_to(edit all, box)
  if world.trace() is some(trace) {
    trace.add_threads(edit all, world.timeline, world.camera, world.time)
  }

  all
}
