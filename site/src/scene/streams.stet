// Paints the two streams that fill a bowl that has just been poured.
import browser
import ../rules/vector { Vector }
import ./brush { glow, stroke, trace_ellipse, trace_path }
import ./layout { surface }

pub const pour_seconds = 2.4

// A stream's head reaches the water this long after it appears, and so does its tail.
const drop_seconds = 0.5

pub fn paint_streams(pen: CanvasRenderingContext2D, first_hue: Int, second_hue: Int, seconds: F64) {
  paint_stream(pen, first_hue, -1.0, seconds)
  paint_stream(pen, second_hue, 1.0, seconds)
}

fn paint_stream(pen: CanvasRenderingContext2D, hue: Int, side: F64, seconds: F64) {
  head = min(seconds / drop_seconds, 1.0)
  tail = max(1.0 - (pour_seconds - seconds) / drop_seconds, 0.0)
  for (width, lightness, opacity) in [(34.0, 55, 0.15), (15.0, 55, 0.8), (4.0, 88, 0.7)] {
    fade = pen.create_linear_gradient(0, 20, 0, 170)
    fade.add_color_stop(0, "hsl({hue} 80% {lightness}% / 0)")
    fade.add_color_stop(1, "hsl({hue} 80% {lightness}% / {opacity})")
    trace_path(
      pen,
      List.filled_by(41, i => stream_at(tail + (head - tail) * F64(i) / 40.0, side, seconds)),
    )
    pen.stroke_style = fade
    pen.line_width = width
    pen.stroke()
  }

  if head < 1.0 { return }
  splash = stream_at(1.0, side, seconds)
  glow(pen, splash, Vector { x: 150.0, y: 34.0 }, hue, 0.8 * (1.0 - tail))
  for i in 0..3 {
    ripple = (seconds * 1.4 + F64(i) / 3.0).floor_mod(1.0)
    trace_ellipse(pen, splash, Vector { x: 130.0, y: 22.0 } * ripple)
    stroke(pen, "hsl({hue} 90% 85% / {((1.0 - ripple) * (1.0 - tail)).round_to(3)})", 2.0)
  }
}

// The stream falls in a parabola, from a top corner at 0 to the water at 1.
fn stream_at(along: F64, side: F64, seconds: F64) -> Vector {
  wobble = (along * 16.0 - seconds * 14.0).sin() * 2.5 * along
  Vector {
    x: surface.x + side * (290.0 - 245.0 * along) + wobble,
    y: 20.0 + (surface.y - 20.0) * along * along,
  }
}
