// Paints the foam as it rises, stands and falls.
import browser
import math { tau }
import ../rules/vector { Vector }
import ./brush { stroke, trace_ellipse, trace_path }
import ./colors { Tint }
import ./foam { Breeze, Strand }
import ./layout { surface, surface_radius }

pub const fall_seconds = 1.1
const sprite_size = 48.0

// One bubble, painted once and then stamped wherever it's needed.
pub fn bubble_sprite(tint: Tint) -> OffscreenCanvas {
  sprite = OffscreenCanvas(sprite_size, sprite_size)
  pen = sprite.get_context("2d") else return sprite
  half = sprite_size / 2.0
  film = pen.create_radial_gradient(half, half, 0, half, half, half)
  for (place, opacity) in [(0.0, 0.16), (0.6, 0.3), (0.88, 0.95), (1.0, 0.0)] {
    film.add_color_stop(place, tint.css(opacity))
  }

  pen.fill_style = film
  pen.fill_rect(0, 0, sprite_size, sprite_size)
  pen.fill_style = "rgb(255 255 255 / 0.9)"
  pen.arc(half * 0.68, half * 0.62, half * 0.2, 0, tau)
  pen.fill()
  sprite
}

// Everything about a strand but its bubbles: its stalk, its reflection and the light inside it.
pub fn paint_frame(
  pen: CanvasRenderingContext2D,
  strand: Strand,
  tint: Tint,
  age: F64,
  breeze: Breeze,
) {
  paint_stalk(pen, strand, tint, age, breeze)
  count = (strand.grown(age) * F64(strand.path.size)).to_int_clamped(0, strand.path.size)
  path = strand.path[..count].map(point => breeze.moves(point))
  trace_path(pen, path)
  for (width, opacity) in [(30.0, 0.035), (17.0, 0.07), (6.0, 0.3)] {
    stroke(pen, tint.css(opacity), width)
  }

  pen.save()
  trace_ellipse(pen, surface, surface_radius)
  pen.clip()
  trace_path(pen, path.map(point => reflected(point, breeze.time)))
  stroke(pen, tint.css(0.16), 3.5)
  pen.restore()
}

fn reflected(point: Vector, time: F64) -> Vector {
  y = surface.y - 22.0 + (surface.y - point.y) * 0.125
  Vector { x: surface.x + (point.x - surface.x) * 0.8 + (y * 0.35 + time * 1.6).sin() * 4.0, y }
}

// A stalk is a thread of water, which flares where it leaves the surface.
fn paint_stalk(
  pen: CanvasRenderingContext2D,
  strand: Strand,
  tint: Tint,
  age: F64,
  breeze: Breeze,
) {
  risen = (age - strand.starts_at).clamp(0.0, 1.0)
  if risen == 0.0 { return }
  foot = strand.foot
  top = foot.toward(breeze.moves(strand.lowest), 1.0 - (1.0 - risen).powi(3))
  bend = foot.toward(top, 0.55).y
  fade = pen.create_linear_gradient(0, foot.y + 4.0, 0, top.y)
  for (place, opacity) in [(0.0, 0.0), (0.05, 0.26), (0.45, 0.12), (1.0, 0.08)] {
    fade.add_color_stop(place, tint.css(opacity))
  }

  pen.begin_path()
  pen.move_to(foot.x - 11.0, foot.y + 3.0)
  pen.bezier_curve_to(foot.x + 2.0, foot.y - 8.0, foot.x - 4.0, bend, top.x - 0.8, top.y)
  pen.line_to(top.x + 0.8, top.y)
  pen.bezier_curve_to(foot.x + 1.0, bend, foot.x - 2.0, foot.y - 8.0, foot.x + 11.0, foot.y + 3.0)
  pen.fill_style = fade
  pen.fill()

  ripple = ((age - strand.starts_at) * 0.4).floor_mod(1.0)
  trace_ellipse(pen, foot, Vector { x: 52.0, y: 8.0 } * (0.15 + ripple))
  stroke(pen, tint.css((1.0 - ripple) * 0.3), 1.0)
}

pub fn paint_bubbles(
  pen: CanvasRenderingContext2D,
  strand: Strand,
  sprite: OffscreenCanvas,
  age: F64,
  breeze: Breeze,
) {
  for bubble in strand.bubbles {
    center = breeze.moves(bubble.position(age) else continue)
    swell = 1.0 + 0.16 * (breeze.time * 1.7 + bubble.phase * tau).sin()
    stamp(pen, sprite, center, bubble.radius * swell)
  }
}

// A strand that was let go at this age, and has been falling for this many seconds.
pub fn paint_falling(
  pen: CanvasRenderingContext2D,
  strand: Strand,
  sprite: OffscreenCanvas,
  age: F64,
  seconds: F64,
  breeze: Breeze,
) {
  for bubble in strand.bubbles {
    start = breeze.moves(bubble.position(age) else continue)
    fallen = (seconds / fall_seconds / (0.55 + 0.45 * bubble.phase)).powi(2)
    if fallen >= 1.0 { continue }
    landing = Vector { x: start.x + (surface.x - start.x) * 0.3, y: bubble.source.y }
    stamp(pen, sprite, start.toward(landing, fallen), bubble.radius * (1.0 - 0.6 * fallen))
  }
}

fn stamp(pen: CanvasRenderingContext2D, sprite: OffscreenCanvas, center: Vector, radius: F64) {
  pen.draw_image(sprite, center.x - radius, center.y - radius, radius * 2.0, radius * 2.0)
}
