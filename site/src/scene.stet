// Draws the world, from back to front.
import browser
import gpu
import graphics as g
import shading { Camera2d, Vec2, srgb }
import ./grains { Grain, list_grains }
import ./world { World }

// The grains stay on the GPU, and are only sent again when the sand has changed.
pub type Scene { grains: gpu.Buffer<Grain>, edition: Int }

pub fn Scene.new(world: World) -> Scene {
  Scene { grains: gpu.Buffer.of(list_grains(world.timeline)), edition: world.timeline.edition }
}

pub fn Scene.draw(edit self, world: World, canvas: HTMLCanvasElement) {
  if @edition != world.timeline.edition { self = Scene.new(world) }
  g.Frame.new(canvas).render_to_screen(srgb(0x141a2c), (edit pass) => {
    pass.camera = Camera2d { top_left: Vec2.zero(), size: world.camera.window }
    @draw_sand(edit pass, world)
  })
}

fn Scene.draw_sand(self, edit pass: g.RenderPass, world: World) {
  (box, strip, progress) =
    (world.camera.on_box(), world.camera.on_strip(), world.timeline.progress())
  pass.draw_quads(
    @grains,
    :alpha,
    grain => grain.quad_in_box(box, progress),
    (pixel, grain) => grain.color_in_box(pixel, box),
  )
  pass.draw_quads(
    @grains,
    :alpha,
    grain => grain.quad_in_strip(strip),
    (pixel, grain) => grain.color_in_strip(pixel, strip),
  )
}
