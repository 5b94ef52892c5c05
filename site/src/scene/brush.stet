// Strokes of the canvas's pen that the rest of the scene shares.
import browser
import math { tau }
import ../rules/vector { Vector }

pub fn trace_path(pen: CanvasRenderingContext2D, path: [Vector]) {
  pen.begin_path()
  for point in path { pen.line_to(point.x, point.y) }
}

pub fn trace_ellipse(
  pen: CanvasRenderingContext2D,
  center: Vector,
  radius: Vector,
  from: F64 = 0.0,
  to: F64 = tau,
) {
  pen.begin_path()
  pen.ellipse(center.x, center.y, radius.x, radius.y, 0, from, to)
}

pub fn stroke(pen: CanvasRenderingContext2D, color: Str, width: F64) {
  pen.stroke_style = color
  pen.line_width = width
  pen.stroke()
}

// An ellipse of light, which fades to nothing at its edge.
pub fn glow(pen: CanvasRenderingContext2D, center: Vector, radius: Vector, hue: Int, opacity: F64) {
  light = pen.create_radial_gradient(0, 0, 0, 0, 0, 1)
  for (place, strength) in [(0.0, 1.0), (0.45, 0.4), (0.75, 0.1), (1.0, 0.0)] {
    light.add_color_stop(place, "hsl({hue} 85% 62% / {(opacity * strength).round_to(3)})")
  }

  pen.save()
  pen.translate(center.x, center.y)
  pen.scale(radius.x, radius.y)
  pen.fill_style = light
  pen.fill_rect(-1, -1, 2, 2)
  pen.restore()
}
