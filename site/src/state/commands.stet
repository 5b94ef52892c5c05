// What the player tells the sea to do. Each changes a bowl, and then shows and tells what happened.
import ../rules/bowl
import ../rules/drawing { Drawing }
import ../rules/lessons { Sunken }
import ../scene/colors { water_hue }
import ./attention
import ./desk
import ./examined
import ./news
import ./shelf
import ./stage
import ./tenants { tenant_of }
import ./visiting

pub fn feed() {
  drawing = desk.hand_over() else return
  is_repeat = shelf.bowl.remembers(drawing)
  growth = shelf.feed(drawing)
  stage.show(:copy_of(drawing))
  if growth is some(grown) {
    news.tell(:learned(tenant_of(grown.slot), grown))
  } else if is_repeat {
    news.tell(:seen_before)
  }
}

// Lets go of the shape that's being examined, wherever that is by now.
pub fn let_go(may_lose: Sunken?) {
  shelf.let_go(examined.slot else return, may_lose)
  examined.close()
  news.tell(:sank(shelf.bowl.deep[0]))
  attention.focus_notes(:notes)
}

pub fn bring_back(shape: Sunken) {
  growth = shelf.bring_back(shelf.bowl.deep.find(shape) else return)
  news.tell(:returned(tenant_of(growth.slot), growth))
  attention.focus_notes(:notes)
}

pub fn rub_out(drawing: Drawing) {
  shelf.rub_out(drawing)

  // If this were left to its task, raising the next copy would clear the news.
  stage.drop_lost_copy()
  news.tell(:rubbing_out(drawing))
  attention.focus_notes(:bowl)
}

pub fn pour(first_key: Str, second_key: Str, name: Str) {
  first = shelf.bowl_without_visits(first_key) else return
  second = shelf.bowl_without_visits(second_key) else return
  visiting.expect_poured(:poured(water_hue(first.learned), water_hue(second.learned)))
  shelf.add(bowl.pour(first, second, name, Clock.now()))
}
