// Small labels that are laid over the picture, and where there's room for them.
import shading { Vec2, vec2 }
import ./camera { Area, Camera }

// The pixels that a tag takes up, with a little to spare. It's drawn `lift` pixels above its
// anchor, which is a pixel too.
pub data Shape { size: Vec2, lift: F32 = 16 }

pub fn Shape.at(self, anchor: Vec2) -> Area {
  foot = anchor - vec2(0, @lift)
  Area { from: foot - vec2(@size.x / 2, @size.y), to: foot + vec2(@size.x / 2, 0) }
}

// The nearest anchor that's in view, and clear of the page's figures and of all that's `taken`. A
// lower one would hide some sand, so that's only better than one that's level with the other box.
pub fn Shape.find_room(self, wanted: Vec2, taken: [Area], camera: Camera) -> Vec2 {
  (own, in_the_way) = (@in_view(wanted, camera.window), camera.figures() + taken)
  if @is_clear(own, in_the_way) { return own }

  reach = @size.x / 2
  xs = [own.x]
    + in_the_way.flat_map(area => [(area.from.x - reach).floor(), (area.to.x + reach).ceil()])
  ys = [own.y] + in_the_way.flat_map(area => {
    [area.from.y.floor() + @lift, area.to.y.ceil() + @lift + @size.y]
  })

  var free = List<Vec2>()
  for x in xs {
    for y in ys {
      anchor = @in_view(vec2(x, y), camera.window)
      if @is_clear(anchor, in_the_way) { free.push(anchor) }
    }
  }

  free.min_by(anchor => {
    has_strayed = camera.is_over_kept(@at(anchor).to) != camera.is_over_kept(wanted)
    (has_strayed, anchor.y > own.y, (anchor - own).length())
  }) else panic("there's room under the lowest")
}

fn Shape.is_clear(self, anchor: Vec2, areas: [Area]) -> Bool {
  not areas.any(area => area.overlaps(@at(anchor)))
}

// The nearest whole pixel at which it's clear of the window's sides and top.
fn Shape.in_view(self, anchor: Vec2, window: Vec2) -> Vec2 {
  side = @size.x / 2 + 4
  vec2(max(min(anchor.x, window.x - side), side).round(), max(anchor.y, @lift + @size.y).round())
}

pub view Tag(at: Vec2, shape: Shape, children: view(), ...p) {
  <p class="tag" style.left="{at.x}px" style.top="{at.y - shape.lift}px" ...>children()</p>
}
