// Everything that changes as the page runs. Nothing here is on the GPU, so it all outlasts one.
import shading { Vec2 }
import ./beds { Bed }
import ./camera { Camera }
import ./places { column_mm }
import ./sandbox { Sandbox }
import ./timeline { Timeline }

// In columns a second.
const motor_speed: F32 = 3

pub type World { pub readonly timeline: Timeline, pub readonly camera: Camera = Camera.new() }

// Starts with the wall already pushed in by `travel` columns.
pub fn World.new(beds: [Bed], travel: F32 = 0) -> World {
  var world = World { timeline: Timeline.new(Sandbox.new(beds, 1)) }
  world.timeline.move_to(travel)
  world.aim_camera(60)
  world
}

pub fn World.resize(edit self, window: Vec2) { @camera.window = window }

pub fn World.wall_mm(self) -> F32 { @timeline.travel * column_mm }

pub fn World.step(edit self, seconds: F32) {
  @timeline.move_to(@timeline.travel + motor_speed * seconds)
  @aim_camera(seconds)
}

fn World.aim_camera(edit self, seconds: F32) {
  sand = @timeline.box().sand
  @camera.follow(@wall_mm(), F32(sand.peak()), F32(sand.depth), seconds)
}
