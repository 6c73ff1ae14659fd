// Tells a finger that's setting a slider in Beds from one that's scrolling the drawer.
import shading { Vec2, vec2 }

// The finger landed at `from`, and `reach` is the farthest that it has been from there, across and
// up or down. Those are in pixels.
pub type Slide { from: Vec2, reach: Vec2 = Vec2.zero(), was_scrolling: Bool }

// A finger that only taps still moves this many pixels.
const tremor: F32 = 4

pub fn Slide.new(from: Vec2, was_scrolling: Bool) -> Slide { Slide { from, was_scrolling } }

pub fn Slide.move_to(edit self, at: Vec2) {
  @reach = vec2(max(@reach.x, (at.x - @from.x).abs()), max(@reach.y, (at.y - @from.y).abs()))
}

// A tap on a drawer that's still gliding is only meant to stop it.
pub fn Slide.is_scroll(self) -> Bool {
  if max(@reach.x, @reach.y) <= tremor { @was_scrolling } else { @reach.y > @reach.x }
}

test "a touch is a scroll if it has gone mainly up or down, or if it's a tap that stops one" {
  (path, at_rest, in_a_glide) = each<(List<Vec2>, Bool, Bool)>(
    ([vec2(1, -3)], false, true),
    ([vec2(1, -8)], true, true),
    ([vec2(-30, 20)], false, false),
    ([vec2(30, 0), vec2(2, 9)], false, false),
    ([vec2(24, 0), vec2(24, 90), vec2(24, 0)], true, true),
  )

  for (was_scrolling, is_scroll) in [(false, at_rest), (true, in_a_glide)] {
    var slide = Slide.new(vec2(200, 500), was_scrolling)
    for offset in path { slide.move_to(vec2(200, 500) + offset) }
    expect slide.is_scroll() == is_scroll
  }
}
