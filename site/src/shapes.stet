// The two shapes that everything but the sand and the sky is made of. They're in pixels.
import gpu
import graphics as g
import math
import shading { Quad, Rgba, Vec2, saturate, smoothstep, vec2 }

// A line with round ends, or a dot. Its edge fades out over `blur`.
pub data Stroke { from: Vec2, to: Vec2, radius: F32, color: Rgba, blur: F32 = 1 }

pub fn dot(at: Vec2, radius: F32, color: Rgba, blur: F32 = 1) -> Stroke {
  Stroke { from: at, to: at + vec2(0.01, 0), radius, color, blur }
}

// Adds a stroke from each point to the next.
pub fn add_line(
  edit strokes: List<Stroke>,
  points: [Vec2],
  radius: F32,
  color: Rgba,
  blur: F32 = 1,
) {
  for k in 1..points.size {
    strokes.push(Stroke { from: points[k - 1], to: points[k], radius, color, blur })
  }
}

pub fn add_ring(edit strokes: List<Stroke>, center: Vec2, radius: F32, color: Rgba) {
  points = List.filled_by(21, k => center + shading.direction(F32(k) / 20 * math.tau) * radius)
  add_line(edit strokes, points, 0.9, color)
}

pub fn draw_strokes(edit pass: g.RenderPass, strokes: [Stroke]) {
  pass.draw_quads(
    gpu.Buffer.of(strokes),
    :alpha,
    stroke => Quad.stroke(stroke.from, stroke.to, stroke.radius + stroke.blur),
    (pixel, stroke) => stroke.color_at(pixel.position_2d()),
  )
}

fn Stroke.color_at(self, point: Vec2) -> Rgba {
  span = @to - @from
  nearest = @from + span * saturate((point - @from).dot(span) / max(span.length_squared(), 1e-6))
  outside = (point - nearest).length() - @radius
  @color.rgb().with_alpha(@color.a * smoothstep(@blur * 0.7, -@blur * 0.7, outside))
}

// A rectangle with round corners, which shades from one color at its top to another at its bottom.
pub data Plate { from: Vec2, to: Vec2, top: Rgba, bottom: Rgba, rounding: F32 = 2 }

pub fn draw_plates(edit pass: g.RenderPass, plates: [Plate]) {
  pass.draw_quads(
    gpu.Buffer.of(plates),
    :alpha,
    plate => Quad.rectangle(plate.from.mix(plate.to, 0.5), (plate.to - plate.from).abs() + 2, 0),
    (pixel, plate) => plate.color_at(pixel),
  )
}

fn Plate.color_at(self, pixel: g.Fragment) -> Rgba {
  corner = (pixel.position_2d() - @from.mix(@to, 0.5)).abs() - (@to - @from).abs() / 2 + @rounding
  outside = corner.max(Vec2.zero()).length() + min(max(corner.x, corner.y), 0) - @rounding
  color = @top.mix(@bottom, pixel.uv.y)
  bevel = 1 + 0.45 * smoothstep(-2.2, -0.6, outside)
  (color.rgb() * bevel).with_alpha(color.a * saturate(0.5 - outside))
}
