// The sheet of paper, and the stencils to trace onto it.
import icons { Icon }
import ../rules/drawing { max_specks, sheet_size }
import ../rules/stencils { Stencil }
import ../rules/vector { Vector }
import ../state/commands
import ../state/desk
import ./double_press
import ./pictures { Ink, Lines, Strokes }

fn point_of(event: PointerEvent) -> Vector {
  Vector { x: event.x / event.width, y: event.y / event.height } * F64(sheet_size)
}

fn press_feed(event: PointerEvent) {
  if double_press.repeats_feeding(event) { return }
  commands.feed()
  double_press.note_feeding(event)
}

fn press_sheet(event: PointerEvent) {
  if event.button == 0 and not double_press.is_where_it_fed(event) {
    desk.press(event.id, point_of(event))
  }
}

pub view Desk() {
  <section class="desk" aria-label="Your drawing">
    <Sheet/>
    <div class="desk-buttons">
      <button class="primary" disabled={desk.is_empty} on.click={press_feed(event)}>
        if desk.last_fed is none { "Feed the sea" } else { "Feed it again" }
      </button>
      <button
        class="ghost icon"
        aria-label="Undo"
        data-tip="Undo"
        disabled={not desk.can_undo}
        on.click={desk.undo_last()}
      >
        <Icon name={icons.undo_2}/>
      </button>
      <button
        class="ghost icon"
        aria-label="Clear"
        data-tip="Clear"
        disabled={desk.is_empty}
        on.click={desk.clear()}
      >
        <Icon name={icons.eraser}/>
      </button>
    </div>
    <h2>"Or trace something"</h2>
    <div class="stencils">
      for stencil in Stencil.all {
        <button
          class="plain"
          aria-label="Trace a {stencil.name}"
          data-tip="Trace a {stencil.name}"
          on.click={desk.trace(stencil)}
        >
          <svg viewBox="0 0 1000 1000" aria-hidden="true"><Lines paths={stencil.paths()}/></svg>
        </button>
      }
    </div>
  </section>
}

view Sheet() {
  <div class="paper">
    <svg
      id="sheet"
      viewBox="0 0 {sheet_size} {sheet_size}"
      role="img"
      aria-label="A sheet to draw on"
      on.pointerdown={press_sheet(event)}
      on.pointermove={desk.drag(event.id, point_of(event))}
      on.pointerup={desk.release(event.id)}
      on.pointercancel={desk.release(event.id)}
    >
      if desk.last_fed is some(fed) { <g class="fed"><Strokes strokes={fed.strokes}/></g> }
      <Strokes strokes={desk.sketch.strokes}/>
      if desk.sketch.wet is [first, ..] { <Ink specks={[first].list() + desk.sketch.wet}/> }
    </svg>
    if desk.is_empty {
      <p class="hint">"Draw something simple." <br/> "A cup, a heart, a face."</p>
    }
    if desk.sketch.is_dry() {
      <p class="dry" role="status">"That's all the ink that the sea can take in at once."</p>
    }
    <div class="ink-left" style.width="{desk.sketch.ink_left() * 100 / max_specks}%"></div>
  </div>
}
