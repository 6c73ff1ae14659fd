// What moves the wall.
import ./sandbox { full_travel }

// A hand moves the wall to a column, and leaves it there.
pub type Drive = motor | rewind | hand(goal: Int)

// These are in columns a second.
const motor_speed: F32 = 3
const top_speed: F32 = 40

pub fn Drive.goal(self) -> Int {
  match self {
    :motor => full_travel
    :rewind => 0
    :hand(goal) => goal.clamp(0, full_travel)
  }
}

// Where a wall that has moved `travel` columns is after this much more time.
pub fn Drive.advance(self, travel: F32, seconds: F32) -> F32 {
  goal = F32(@goal())
  speed = if self is :motor { motor_speed } else { ((goal - travel).abs() * 9).clamp(6, top_speed) }
  goal.clamp(travel - speed * seconds, travel + speed * seconds)
}

expect Drive.motor.advance(10, 0.5) == 11.5
expect Drive.rewind.advance(100, 0.5) == 80
expect Drive.hand(12).advance(11.9, 0.1) == 12
expect Drive.hand(999).advance(150, 0.1) == 150
