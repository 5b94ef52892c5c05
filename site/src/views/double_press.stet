// A double click or tap does what one press would. This file tells which presses are a second half,
// for the controls where that would do harm.
import ../rules/vector { Vector }
import ../state/desk
import ../state/shelf

// The two halves are this close, in time and in pixels.
const time = 500ms
const reach = 40.0

data Press { bowl_key: Text, spot: Vector }

// The press that has just fed the sea, for as long as another could be its second half.
var feeding_press: Press? = none

// The browser counts clicks, but not two presses of a key.
pub fn is_second_click(event: PointerEvent) -> Bool { event.click_count > 1 }

// The press would feed the same drawing again, straight after the one that fed it.
pub fn repeats_feeding(event: PointerEvent) -> Bool {
  is_second_half = is_second_click(event) or @feeding_press?.bowl_key == shelf.open_key
  is_second_half and desk.last_fed is not none
}

// A feeding may scroll the sheet under the finger, where a second tap would start a new drawing.
pub fn is_where_it_fed(event: PointerEvent) -> Bool {
  @feeding_press is some(press) and press.spot.distance_to(spot_of(event)) < reach
}

pub fn note_feeding(event: PointerEvent) {
  remember(Press { bowl_key: shelf.open_key, spot: spot_of(event) })
}

fn spot_of(event: PointerEvent) -> Vector { Vector { x: event.client_x, y: event.client_y } }

// The time starts once the copy is made, since a second press has to wait for that.
action remember(press: Press) {
  restart if running

  @feeding_press = press
  await next_draw()
  await sleep(time)
  @feeding_press = none
}
