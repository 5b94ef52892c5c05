// The sheet that's being drawn on.
import extra/undo
import ../rules/drawing { Drawing }
import ../rules/sketch { Sketch }
import ../rules/stencils { Stencil }
import ../rules/vector { Vector }

pub var sketch = Sketch()
var history = undo.History<Sketch>.new(max_steps: 100)

// The drawing that was last fed. It stays on the sheet, faded, until another is begun, so that it
// can be compared with its copy or fed to another bowl.
pub var last_fed: Drawing? = none

// The pointer that's drawing. Any other, such as a resting palm, is ignored until it's lifted.
var pen_id: Int? = none

pub live can_undo = @history.can_undo()

pub fn press(pointer: Int, point: Vector) {
  if @pen_id is some(id) and id != pointer { return }
  finish_stroke()
  if @sketch.is_dry() { return }
  @history.record(@sketch)
  @last_fed = none
  @pen_id = pointer
  @sketch.press(point)
}

pub fn drag(pointer: Int, point: Vector) {
  if @pen_id == pointer { @sketch.drag(point) }
}

pub fn release(pointer: Int) {
  if @pen_id == pointer { finish_stroke() }
}

fn finish_stroke() {
  @pen_id = none
  @sketch.lift()
}

pub fn undo_last() {
  finish_stroke()
  @last_fed = none
  @history.undo(edit @sketch)
}

pub live is_empty = @sketch.is_blank() and @last_fed is none

// Gives up whatever is on the sheet, for the sea.
pub fn hand_over() -> Drawing? {
  finish_stroke()
  drawing = @sketch.drawing() else return @last_fed
  clear()
  @last_fed = drawing
  drawing
}

pub fn clear() { replace_sketch(Sketch()) }
pub fn trace(stencil: Stencil) { replace_sketch(stencil.trace(Random.below(1_000_000_000))) }

fn replace_sketch(sketch: Sketch) {
  finish_stroke()
  @last_fed = none
  if sketch != @sketch { @history.record(replace(edit @sketch, sketch)) }
}
