// What becomes of saved work when another tab has an older copy of the bowl.
import json
import test_tabs { css, wait }
import ./rules/bowl { Bowl }
import ./visitor {
  arrive, bottle_open_bowl, choose_for, drawings, feed_tracings, marks, names, rub_out,
}

with test_tabs

const lost =
  "Your unsaved changes to “Your bowl” were lost, because another tab changed that bowl first."

test "a tab that looked at a bowl, or fed it, while storage was full undoes nothing later" {
  set_time_limit(180s)
  first = arrive()
  for stencil in ["cat", "boat"] { feed_tracings(first, stencil, 1) }
  [boat, _] = drawings(first) else panic("it has been fed two")
  first.set_storage_full(true)
  for bowl in ["Raised on teapots", "Your bowl"] { first.click(bowl) }
  has_fed_a_fish = each(false, true)
  if has_fed_a_fish { feed_tracings(first, "fish", 1) }
  first.hide()
  first.set_storage_full(false)
  wait(35s)

  // A fish that was waiting has either been saved by now, or is about to be lost.
  second = arrive()
  has_saved_fish = drawings(second).size == 3
  rub_out(second, if has_saved_fish { 3 } else { 2 })
  feed_tracings(second, "snail", 4)
  second.click("Shapes")
  shapes = names(second)
  choose_for(second, shapes[3], "Keep it safe")
  remembered = drawings(second)
  expect remembered.size == if has_saved_fish { 6 } else { 5 }
  expect remembered.last() == boat and shapes.size == 5

  second.hide()
  wait(1m)
  first.show()
  wait(4s)
  expect first.has_text(css("body"), lost) == (has_fed_a_fish and not has_saved_fish)
  bottled = json.decode<Bowl>(bottle_open_bowl(first))
  expect bottled.memories.size == remembered.size and bottled.learned[0].is_kept
  second.show()
  for tab in [first, second] {
    for _ in 0..2 {
      expect drawings(tab) == remembered
      tab.click("Shapes")
      expect names(tab) == shapes and marks(tab) == ["{shapes[3]}: kept"]
      tab.reload()
    }
  }
}
