// Shaved sand blows away as dust.
import shading { Rgb, Vec2, random, saturate, vec2 }
import ./camera { Projection }
import ./shapes { Stroke }

// Its place and velocity are in millimeters, and `life` is the seconds that it has left.
data Mote { at: Vec2, velocity: Vec2, color: Rgb, life: F32 }

const most_motes = 1500

pub type Dust { motes: List<Mote> = [] }

pub fn Dust.new() -> Dust { Dust {} }

pub fn Dust.raise(edit self, at: Vec2, color: Rgb, seed: Int) {
  if @motes.size == most_motes { return }
  (scatter, lift) = (random(seed * 3), random(seed * 3 + 1))
  velocity = vec2(scatter * 70 - 15, 8 + lift * 50)
  @motes.push(Mote {
    at: at + vec2(lift - 0.5, 0) * 3,
    velocity,
    color,
    life: 0.8 + random(seed * 3 + 2) * 1.8,
  })
}

pub fn Dust.step(edit self, seconds: F32, time: F32) {
  for edit mote in @motes {
    breeze = vec2(75, 9 + 22 * (mote.at.x * 0.035 - time * 1.5).sin())
    mote.velocity = mote.velocity.mix(breeze, seconds * 1.3)
    mote.at += mote.velocity * seconds
    mote.life -= seconds
  }

  @motes.retain(mote => mote.life > 0)
}

pub fn Dust.add_to(self, edit strokes: List<Stroke>, view: Projection) {
  for mote in @motes {
    strokes.push(Stroke {
      from: view.to_window(mote.at),
      to: view.to_window(mote.at - mote.velocity * 0.015),
      radius: 0.55 * view.scale.x,
      color: mote.color.with_alpha(saturate(mote.life)),
    })
  }
}
