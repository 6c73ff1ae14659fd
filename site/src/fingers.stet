// When a touch counts in Beds. Any change there but a Wet switch throws the range away, so a finger
// that only scrolls the drawer or aims at a switch must make none. bed_editor.stet reports the
// events, and these are all of the rules:
//
// - A thickness counts as the finger lifts, unless it was scrolling. That's `Finger.lift`.
// - A row isn't dropped by a press on a Wet switch. That's `Drawer.may_drop_row`.
// - A near miss counts for no other control. A browser gives a touch to the nearest thing that
//   answers one, so each switch has a padded label around it, and each row has a `Mat` behind it.
import shading { Vec2, vec2 }
import ./beds { Thickness }

// ## The drawer

// One jump, as when the focus moves, isn't a glide.
type Motion = at_rest | jumped | gliding

// The drawer is at rest once it has gone this long without scrolling.
pub const rest_time = 200ms

// What the latest press or key was aimed at. A switch includes its label.
pub type Target = wet_switch | other

pub type Drawer { motion: Motion = :at_rest, target: Target = :other }

pub fn Drawer.new() -> Drawer { Drawer {} }

pub fn Drawer.scroll(edit self) {
  @motion = if @motion is :at_rest { :jumped } else { :gliding }
}

pub fn Drawer.come_to_rest(edit self) { @motion = :at_rest }

pub fn Drawer.aim_at(edit self, target: Target) { @target = target }

// A tap on a handle lifts its row, and the next tap would drop it, even if that's on a Wet switch.
pub fn Drawer.may_drop_row(self) -> Bool { @target is not :wet_switch }

// ## A finger on a thickness slider

// A browser moves a slider's thumb as soon as a finger lands, before it knows whether that's a
// scroll. So what a finger sets is only a `draft`. It landed at `from`, and `reach` is the farthest
// that it has been from there, across and up or down. Those are in pixels.
pub type Finger {
  pub draft: Thickness? = none,
  from: Vec2,
  reach: Vec2 = Vec2.zero(),
  landed_in_glide: Bool,
  is_taken_by_browser: Bool = false,
}

// A second finger on one slider takes over the first one's draft.
pub fn Finger.land(at: Vec2, drawer: Drawer, draft: Thickness? = none) -> Finger {
  Finger { draft, from: at, landed_in_glide: drawer.motion is :gliding }
}

pub fn Finger.move_to(edit self, at: Vec2) {
  @reach = vec2(max(@reach.x, (at.x - @from.x).abs()), max(@reach.y, (at.y - @from.y).abs()))
}

// The browser has begun to scroll for it. The thumb may still follow it until it lifts.
pub fn Finger.yield_to_browser(edit self) { (@draft, @is_taken_by_browser) = (none, true) }

// A finger that only taps still moves this many pixels.
const tremor: F32 = 4

// The thickness that counts, if any does. A tap on a drawer that's gliding is only meant to stop
// it, and a swipe that has gone mainly up or down is only meant to scroll.
pub fn Finger.lift(self) -> Thickness? {
  is_tap = max(@reach.x, @reach.y) <= tremor
  is_scroll = if is_tap { @landed_in_glide } else { @reach.y > @reach.x }
  if is_scroll or @is_taken_by_browser { none } else { @draft }
}
