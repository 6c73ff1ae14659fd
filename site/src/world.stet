// Everything that changes as the page runs. Nothing here is on the GPU, so it all outlasts one.
import shading { Vec2 }
import ./beds { Bed }
import ./camera { Camera }
import ./places { column_mm }
import ./rig { Rig }
import ./sandbox { Sandbox }
import ./timeline { Timeline }

// In columns a second.
const motor_speed: F32 = 3

pub type World {
  pub readonly timeline: Timeline,
  pub readonly camera: Camera = Camera.new(),
  pub readonly time: F32 = 0,
}

// Starts with the wall already pushed in by `travel` columns.
pub fn World.new(beds: [Bed], travel: F32 = 0) -> World {
  var world = World { timeline: Timeline.new(Sandbox.new(beds, 1)) }
  world.timeline.move_to(travel)
  world.aim_camera(60)
  world
}

pub fn World.resize(edit self, window: Vec2) { @camera.window = window }

// The box is built to suit its beds, and its wall is always higher than the sand against it.
pub fn World.rig(self) -> Rig {
  sand = @timeline.box().sand
  height = F32(max(sand.depth * 2 + 40, sand.columns[0].size))
  Rig { view: @camera.on_box(), wall: @timeline.travel * column_mm, height }
}

pub fn World.step(edit self, seconds: F32) {
  @time += seconds
  @timeline.move_to(@timeline.travel + motor_speed * seconds)
  @aim_camera(seconds)
}

fn World.aim_camera(edit self, seconds: F32) {
  (sand, rig) = (@timeline.box().sand, @rig())
  @camera.follow(rig.wall, max(F32(sand.peak()), rig.height), F32(sand.depth), seconds)
}
