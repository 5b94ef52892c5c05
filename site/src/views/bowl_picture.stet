// The canvas, and the loop that keeps it moving.
import browser
import ../rules/bowl { vocabulary_size }
import ../rules/vector { Vector }
import ../scene/colors { tint_of, water_hue }
import ../scene/foam { Breeze, Strand, whip_up }
import ../scene/layout
import ../scene/sculpture
import ../scene/streams
import ../scene/vessel
import ../state/news
import ../state/shelf
import ../state/stage

// A sculpture, and the time on the picture's clock when it began to rise. It has the colors that
// the places had then, since shapes may move before it has fallen.
data Raising { strands: List<Strand> = [], colors: List<Int> = [], began: F64 = 0.0 }

// Any sculpture is complete by this age, in seconds.
const full_age = 60.0

var standing = Raising {}
var falling = Raising {}
var breeze = Breeze { time: 0.0, hand: Vector {}, hand_strength: 0.0 }
var is_hand_near = false

live hue = water_hue(shelf.bowl.learned)

task raise {
  restart on stage.parts, shelf.colors, stage.act

  // A bowl that's being poured has to fill before it can raise anything.
  delay = if news.current is :poured(_, _) { streams.pour_seconds } else { 0.0 }
  next = Raising {
    strands: whip_up(stage.parts),
    colors: shelf.colors,
    began: @breeze.time + delay,
  }

  @falling = replace(edit @standing, next)
  if delay > 0.0 { @falling = Raising {} }
}

fn animate(canvas: HTMLCanvasElement) {
  sharpness = (window.device_pixel_ratio * 1.1).clamp(1.0, 2.0)
  canvas.width = (layout.width * sharpness).round()
  canvas.height = (layout.height * sharpness).round()
  pen = canvas.get_context("2d") else return
  pen.scale(sharpness, sharpness)
  pen.line_cap = :round
  pen.line_join = :round

  sprites = List.filled_by(vocabulary_size, color => sculpture.bubble_sprite(tint_of(color)))
  stillness = window.match_media("(prefers-reduced-motion: reduce)")
  var last_frame = await Window.next_frame()
  loop {
    now = await Window.next_frame()
    if not stillness.matches { advance(min(now - last_frame, 500.0) / 1000.0) }
    last_frame = now
    paint(pen, sprites, if stillness.matches { full_age } else { @breeze.time - @standing.began })
  }
}

fn advance(seconds: F64) {
  @breeze.time += seconds
  goal = if @is_hand_near { 1.0 } else { 0.0 }
  @breeze.hand_strength += (goal - @breeze.hand_strength) * min(seconds * 6.0, 1.0)
}

fn paint(pen: CanvasRenderingContext2D, sprites: [OffscreenCanvas], age: F64) {
  pen.clear_rect(0, 0, layout.width, layout.height)
  vessel.paint_bowl(pen, @hue, shelf.vocabulary, shelf.colors, @breeze.time)
  if age < 0.0 and news.current is :poured(first_hue, second_hue) {
    streams.paint_streams(pen, first_hue, second_hue, age + streams.pour_seconds)
  }

  if age < sculpture.fall_seconds {
    age_at_fall = @standing.began - @falling.began
    for strand in @falling.strands {
      sprite = sprites[@falling.colors[strand.slot]]
      sculpture.paint_falling(pen, strand, sprite, age_at_fall, age, @breeze)
    }
  }

  is_spotlit = @standing.strands.any(strand => stage.spotlit == strand.slot)
  for strand in @standing.strands {
    pen.global_alpha = if is_spotlit and stage.spotlit != strand.slot { 0.16 } else { 1.0 }
    color = @standing.colors[strand.slot]
    sculpture.paint_frame(pen, strand, tint_of(color), age, @breeze)
    sculpture.paint_bubbles(pen, strand, sprites[color], age, @breeze)
  }

  pen.global_alpha = 1.0
  vessel.paint_glass(pen)
}

fn follow_hand(event: PointerEvent) {
  @breeze.hand = Vector { x: event.x, y: event.y } * (layout.width / event.width)
  @is_hand_near = true
}

pub view BowlPicture() {
  <canvas
    id="bowl"
    role="img"
    aria-label="A glass bowl of sea, and the foam that it has raised"
    on.pointermove={follow_hand(event)}
    on.pointerleave={@is_hand_near = false}
    on.mount={await animate(element)}
  ></canvas>
}
