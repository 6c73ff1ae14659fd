// Helpers that do things to a world at random.
import random { Rng }
import shading { vec2 }
import ./beds { Bed }
import ./places
import ./stacks { two_beds }
import ./tools { Tool }
import ./world { World }
import ./worlds { flat_world, flip_wet, level, notch, push_to, rewind }

// ## Disturbing the live run

pub type Deed = push | notch | level | paint | wind | wipe_or_rewind | wet | lay

// What to draw from. A deed that's listed twice is twice as likely. The numbers limit how far each
// reaches, so that they all meet the same sand near the wall.
pub data Mischief { deeds: List<Deed>, pushes: Int, columns: Int, rows: Int }

// These suit `two_beds(7)`.
const every_deed = Mischief {
  deeds: [
    :push, :push, :push, :notch, :notch, :paint, :paint, :wind, :wipe_or_rewind, :wet, :wet, :wet,
    :lay,
  ],
  pushes: 14,
  columns: 40,
  rows: 16,
}

pub fn disturb(edit world: World, edit rng: Rng, mischief: Mischief = every_deed) {
  Mischief { deeds, pushes, columns, rows } = mischief
  match deeds[rng.below(deeds.size)] {
    :push => push_to(edit world, rng.below(pushes))
    :notch => notch(edit world, rng.below(columns), rng.between(3, rows))
    :level => level(edit world, rng.below(2 * columns), rng.between(rows / 2, rows + 10))
    :paint => {
      ends = List.filled_by(2, _ => places.middle(rng.below(columns + 10), rng.below(rows)))
      world.paint(ends)
    }
    :wind => world.toggle_wind()
    :wipe_or_rewind => if rng.chance(0.5) { world.wipe() } else { rewind(edit world) }
    :wet => flip_wet(edit world, rng.below(2))
    :lay => world.lay(two_beds(7)[..if rng.chance(0.5) { 1 } else { 2 }])
  }
}

// A world whose run has at least one push.
pub fn drawn_world(edit rng: Rng) -> World {
  var world = flat_world(two_beds(7))
  for _ in 0..8 { disturb(edit world, edit rng) }
  push_to(edit world, world.live.timeline.pushes() + 1)
  world
}

// ## Whatever a person does

pub type Gesture =
  | point(x: u8, y: u8)
  | press(x: u8, y: u8)
  | release
  | pick(Tool)
  | rewind
  | motor
  | wind
  | wipe
  | wet(bed: u8)
  | lay(bed: Bed)
  | keep
  | swap
  | forget
  | resize(width: u8, height: u8)

pub fn make(edit world: World, gesture: Gesture) {
  // The pointer can go a little way outside the window.
  window = world.camera.window
  match gesture {
    :point(x, y) => world.point((vec2(F32(x), F32(y)) / 200 - 0.1) * window)
    :press(x, y) => world.press(vec2(F32(x), F32(y)) / 255 * window)
    :release => world.release()
    :pick(tool) => world.pick(tool)
    :rewind => world.rewind()
    :motor => world.toggle_motor()
    :wind => world.toggle_wind()
    :wipe => world.wipe()
    :wet(bed) => flip_wet(edit world, bed)
    :lay(bed) => world.pour([bed])
    :keep => world.keep()
    :swap => world.swap()
    :forget => world.forget()
    :resize(width, height) => world.resize(vec2(F32(width), F32(height)) * 8 + 1)
  }
}
