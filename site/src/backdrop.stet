// The view behind the box: a plain at dusk, which rises into real mountains as the sand does.
import math { pi }
import shading { Rgb, Vec2, exp, floor, fract, random, saturate, smoothstep, srgb, vec2 }

const night = srgb(0x070d22)
const twilight = srgb(0x173560)
const afterglow = srgb(0x4f8fa6)
const rock = srgb(0x0d1a33)
const shaded_snow = srgb(0x6385bb)
const lit_snow = srgb(0xd8c3d2)
const bench = srgb(0x0b101d)

// `horizon` is in pixels from the top, and `uplift` goes from 0 to 1 as the wall moves in.
pub data Backdrop { horizon: F32, uplift: F32, time: F32 }

pub fn Backdrop.color_at(self, pixel: Vec2) -> Rgb {
  // This is in heights of the sky, and runs up from the horizon.
  at = vec2(pixel.x, @horizon - pixel.y) / @horizon
  if at.y < 0 { return bench * (1 + 0.9 * exp(at.y * 7)) }

  var color = sky(at) + stars(pixel, @time) * smoothstep(0.45, 1, at.y)
  for k in 0..3 { color = @with_range(color, at, F32(k) / 2) }
  color
}

fn sky(at: Vec2) -> Rgb {
  night.mix(twilight, smoothstep(1.1, 0.35, at.y)) + afterglow * (0.9 * exp(-at.y * at.y * 5.5))
}

fn stars(pixel: Vec2, time: F32) -> Rgb {
  (tile, within) = ((pixel / 46).map(floor), (pixel / 46).map(fract))
  seed = (tile.x * 3 + tile.y * 3001).to_int_clamped(0, 1 << 24)
  spot = vec2(random(seed), random(seed + 1)) * 0.8 + 0.1
  brightness = random(seed + 2).powi(5) * (0.7 + 0.3 * (time + spot.x * 60).sin())
  shading.gray(brightness * smoothstep(1.3, 0.2, (within - spot).length() * 46))
}

// Draws a range over what's behind it. `nearness` is 0 for the farthest range and 1 for the
// nearest.
fn Backdrop.with_range(self, behind: Rgb, at: Vec2, nearness: F32) -> Rgb {
  along = at.x * (2.4 + nearness * 0.9) + nearness * 17.3 + 2.2
  relief = (0.05 + 0.56 * @uplift * (2 - @uplift)) * (1 - 0.55 * nearness)
  crest = 0.26 - 0.08 * nearness + relief * skyline(along)
  below = crest - at.y
  if below < -0.01 { return behind }

  // A crooked spur runs down from each peak, and the faces on its left catch the last light.
  spur = along + (skyline(at.y * 13 + along * 0.5) - 0.55) * below * 3.4
  lit = smoothstep(-0.02, 0.02, (spur * pi).sin())
  snowline = 0.63 - skyline(along * 9) * 0.13
  snow = smoothstep(0, 0.004, at.y - snowline)
  face = (rock * (1 + lit * 3 * relief * smoothstep(relief * 0.5, 0, below))).mix(
    shaded_snow.mix(lit_snow, lit) * 0.7,
    snow,
  )
  haze = (0.3 + 0.4 * smoothstep(0, 0.3, below)) * (1 - 0.85 * nearness)
  behind.mix(face.mix(sky(at) * 0.5, haze), saturate(0.5 + below * @horizon))
}

// Sharp peaks, from 0 to about 1.
fn skyline(along: F32) -> F32 {
  var height: F32 = 0, weight: F32 = 0.72, x = along
  for _ in 0..4 {
    knot = floor(x).to_int_clamped(0, 1 << 24)
    height += weight * shading.mix(peak_or_pass(knot), peak_or_pass(knot + 1), fract(x))
    (weight, x) = (weight * 0.27, x * 3.3 + 7)
  }

  height
}

fn peak_or_pass(knot: Int) -> F32 { random(knot) * 0.45 + F32(knot % 2) * 0.6 }
