// Paints the glass bowl, and the sea in it.
import browser
import math { pi, tau }
import ../rules/figure { Pose }
import ../rules/shapes { Shape }
import ../rules/vector { Vector, heading }
import ./brush { glow, stroke, trace_ellipse, trace_path }
import ./colors { Tint, tint_of }
import ./layout { bowl_depth, rim, rim_radius, surface, surface_radius }

const outside = Vector { x: rim_radius.x, y: bowl_depth }

// Everything that's behind the sculpture.
pub fn paint_bowl(
  pen: CanvasRenderingContext2D,
  hue: Int,
  vocabulary: [Shape],
  colors: [Int],
  time: F64,
) {
  glow(pen, surface - Vector { y: 130.0 }, Vector { x: 358.0, y: 320.0 }, hue, 0.15)
  glow(pen, rim + Vector { y: bowl_depth + 2.0 }, Vector { x: 270.0, y: 24.0 }, hue, 0.5)
  trace_ellipse(pen, rim, rim_radius, from: pi)
  stroke(pen, "rgb(200 230 255 / 0.28)", 2.0)
  paint_depths(pen, hue, vocabulary, colors, time)
  paint_surface(pen, hue, time)
}

fn paint_depths(
  pen: CanvasRenderingContext2D,
  hue: Int,
  vocabulary: [Shape],
  colors: [Int],
  time: F64,
) {
  water = pen.create_linear_gradient(0, surface.y, 0, rim.y + bowl_depth)
  water.add_color_stop(0, "hsl({hue} 72% 30%)")
  water.add_color_stop(0.55, "hsl({hue + 8} 70% 16%)")
  water.add_color_stop(1, "hsl({hue + 14} 65% 11%)")

  pen.save()
  trace_ellipse(
    pen,
    surface,
    Vector { x: surface_radius.x, y: rim.y + bowl_depth - surface.y - 8.0 },
    to: pi,
  )
  pen.fill_style = water
  pen.fill()
  pen.clip()
  glow(
    pen,
    surface + Vector { x: (time * 0.3).sin() * 70.0, y: 70.0 },
    Vector { x: 240.0, y: 90.0 },
    hue,
    0.3,
  )
  paint_motes(pen, time)
  for slot, shape in vocabulary {
    paint_swimmer(pen, shape, tint_of(colors[slot]), slot, vocabulary.size, time)
  }

  pen.restore()
}

fn paint_motes(pen: CanvasRenderingContext2D, time: F64) {
  pen.fill_style = "rgb(220 250 255 / 0.3)"
  for i in 0..46 {
    n = F64(i)
    rise = (n * 0.37 + time * (0.02 + (n * 0.61).floor_mod(0.04))).floor_mod(1.0)
    x = surface.x + (n * 2.4).sin() * 250.0 + (time + n).sin() * 4.0
    size = 0.7 + (n * 0.43).floor_mod(1.2)
    trace_ellipse(
      pen,
      Vector { x, y: surface.y + 160.0 * (1.0 - rise) },
      Vector { x: size, y: size },
    )
    pen.fill()
  }
}

// The vocabulary circles slowly under the surface. A shape is larger as it passes the front.
fn paint_swimmer(
  pen: CanvasRenderingContext2D,
  shape: Shape,
  tint: Tint,
  slot: Int,
  school: Int,
  time: F64,
) {
  n = F64(slot)
  orbit = heading(tau * n / F64(school) + time * 0.11 + 0.8)
  center = surface
    + Vector { x: orbit.x * 185.0, y: 88.0 + orbit.y * 27.0 + (time + n).sin() * 3.0 }
  pose = Pose {
    turn: heading((time * 0.5 + n).sin() * 0.4) * (14.0 + orbit.y * 4.0),
    shift: center,
  }

  for path in shape.figure.placed(pose).paths() {
    trace_path(pen, path)
    stroke(pen, tint.css(0.1), 6.0)
    stroke(pen, tint.css(0.5 + orbit.y * 0.3), 1.6)
  }
}

fn paint_surface(pen: CanvasRenderingContext2D, hue: Int, time: F64) {
  sheen =
    pen.create_linear_gradient(0, surface.y - surface_radius.y, 0, surface.y + surface_radius.y)
  sheen.add_color_stop(0, "hsl({hue + 6} 66% 17%)")
  sheen.add_color_stop(1, "hsl({hue} 66% 35%)")
  trace_ellipse(pen, surface, surface_radius)
  pen.fill_style = sheen
  pen.fill()
  stroke(pen, "hsl({hue} 90% 80% / 0.55)", 1.5)
  glow(pen, surface, surface_radius * 0.95, hue, 0.4)

  // Slow swells spread from the middle.
  for i in 0..5 {
    spread = (F64(i) / 5.0 + time * 0.045).floor_mod(1.0)
    trace_path(pen, List.filled_by(65, step => {
      angle = tau * F64(step) / 64.0
      reach = spread * (0.94 + 0.035 * (angle * 5.0 + time + F64(i)).sin())
      surface
        + Vector { x: angle.cos() * surface_radius.x, y: angle.sin() * surface_radius.y } * reach
    }))

    stroke(pen, "hsl({hue} 90% 85% / {((spread * pi).sin() * 0.22).round_to(3)})", 1.2)
  }
}

// The near side of the glass, which is in front of the sculpture.
pub fn paint_glass(pen: CanvasRenderingContext2D) {
  trace_ellipse(pen, rim, outside, to: pi)
  pen.ellipse(rim.x, rim.y, rim_radius.x, rim_radius.y, 0, pi, 0, counterclockwise: true)
  glass = pen.create_linear_gradient(rim.x - outside.x, 0, rim.x + outside.x, 0)
  for (place, opacity) in [(0.0, 0.24), (0.1, 0.06), (0.5, 0.01), (0.9, 0.04), (1.0, 0.18)] {
    glass.add_color_stop(place, "rgb(205 235 255 / {opacity})")
  }

  pen.fill_style = glass
  pen.fill()
  stroke(pen, "rgb(205 235 255 / 0.4)", 1.5)
  trace_ellipse(pen, rim, rim_radius, to: pi)
  stroke(pen, "rgb(225 243 255 / 0.5)", 2.5)

  // The lamp's reflections.
  trace_ellipse(pen, rim, outside * 0.91, from: pi * 0.72, to: pi * 0.87)
  stroke(pen, "rgb(255 255 255 / 0.22)", 7.0)
  trace_ellipse(pen, rim, outside * 0.91, from: pi * 0.68, to: pi * 0.695)
  stroke(pen, "rgb(255 255 255 / 0.18)", 6.0)
  trace_ellipse(pen, rim, outside * 0.94, from: pi * 0.13, to: pi * 0.3)
  stroke(pen, "rgb(255 255 255 / 0.12)", 3.0)
}
