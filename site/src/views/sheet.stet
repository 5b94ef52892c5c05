// The sheet of paper, and the stencils to trace onto it.
import icons { Icon }
import ../rules/drawing { max_specks, sheet_size }
import ../rules/stencils { Stencil }
import ../rules/vector { Vector }
import ../state/commands
import ../state/desk
import ../state/shelf
import ./pictures { Ink, Lines, Strokes }

fn point_of(event: PointerEvent) -> Vector {
  Vector { x: event.x / event.width, y: event.y / event.height } * F64(sheet_size)
}

// The two halves of a double click or tap are this close, in time and in pixels.
const double_press_time = 500ms
const double_press_reach = 40.0

data Press { bowl_key: Text, spot: Vector }

// The press that has just fed the sea, for as long as another could be its second half.
var feeding_press: Press? = none

fn spot_of(event: PointerEvent) -> Vector { Vector { x: event.client_x, y: event.client_y } }

fn press_feed(event: PointerEvent) {
  is_second_half = event.click_count > 1 or @feeding_press?.bowl_key == shelf.open_key
  if is_second_half and desk.last_fed is not none { return }
  commands.feed()
  remember(Press { bowl_key: shelf.open_key, spot: spot_of(event) })
}

// The time starts once the copy is made, since a second press has to wait for that.
action remember(press: Press) {
  restart if running

  @feeding_press = press
  await next_draw()
  await sleep(double_press_time)
  @feeding_press = none
}

// A feeding may scroll the sheet under the finger, where a second tap would start a new drawing.
fn press_sheet(event: PointerEvent) {
  is_second_half =
    @feeding_press is some(press) and press.spot.distance_to(spot_of(event)) < double_press_reach
  if event.button == 0 and not is_second_half { desk.press(event.id, point_of(event)) }
}

pub view Desk() {
  <section class="desk" aria-label="Your drawing">
    <Sheet/>
    <div class="desk-buttons">
      <button class="primary" disabled={desk.is_empty} on.click={press_feed(event)}>
        if desk.last_fed is none { "Feed the sea" } else { "Feed it again" }
      </button>
      <button
        class="ghost icon"
        aria-label="Undo"
        data-tip="Undo"
        disabled={not desk.can_undo}
        on.click={desk.undo_last()}
      >
        <Icon name={icons.undo_2}/>
      </button>
      <button
        class="ghost icon"
        aria-label="Clear"
        data-tip="Clear"
        disabled={desk.is_empty}
        on.click={desk.clear()}
      >
        <Icon name={icons.eraser}/>
      </button>
    </div>
    <h2>"Or trace something"</h2>
    <div class="stencils">
      for stencil in Stencil.all {
        <button
          class="plain"
          aria-label="Trace a {stencil.name}"
          data-tip="Trace a {stencil.name}"
          on.click={desk.trace(stencil)}
        >
          <svg viewBox="0 0 1000 1000" aria-hidden="true"><Lines paths={stencil.paths()}/></svg>
        </button>
      }
    </div>
  </section>
}

view Sheet() {
  <div class="paper">
    <svg
      id="sheet"
      viewBox="0 0 {sheet_size} {sheet_size}"
      role="img"
      aria-label="A sheet to draw on"
      on.pointerdown={press_sheet(event)}
      on.pointermove={desk.drag(event.id, point_of(event))}
      on.pointerup={desk.release(event.id)}
      on.pointercancel={desk.release(event.id)}
    >
      if desk.last_fed is some(fed) { <g class="fed"><Strokes strokes={fed.strokes}/></g> }
      <Strokes strokes={desk.sketch.strokes}/>
      if desk.sketch.wet is [first, ..] { <Ink specks={[first].list() + desk.sketch.wet}/> }
    </svg>
    if desk.is_empty {
      <p class="hint">"Draw something simple." <br/> "A cup, a heart, a face."</p>
    }
    if desk.sketch.is_dry() {
      <p class="dry" role="status">"That's all the ink that the sea can take in at once."</p>
    }
    <div class="ink-left" style.width="{desk.sketch.ink_left() * 100 / max_specks}%"></div>
  </div>
}
