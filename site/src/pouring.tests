import json
import test_tabs { css, wait }
import ./rules/letters { two_full_parents }
import ./rules/samples { box, fed_on, three_times }
import ./visitor {
  arrive, arrive_at, bowls, drawings, empty, feed_tracings, marks, named_in, names, news, open_bowl,
  rub_out, sunken,
}

with test_tabs

test "a third bowl knows the shapes of both, traces them to their bowls, and takes nothing away" {
  set_time_limit(120s)
  tab = arrive()
  tab.click("Raised on teapots")
  tea = names(tab)
  tab.click("Your bowl")
  feed_tracings(tab, "snail", 4)
  snails = names(tab)

  tab.click("Pour two together")
  counts: List<Text> = ["2 learned shapes", "3 learned shapes", "5 learned shapes"]
  expect tab.texts(css(".contents small")) == counts
  tab.type("Name the third bowl", "Snail tea")
  tab.click("Pour")
  expect open_bowl(tab) == "Snail tea" and news(tab) == "The two seas have mingled in a third bowl."
  expect names(tab).sorted() == (tea + snails[3..].list()).sorted()
  expect tab.is_visible("Poured from “Your bowl” and “Raised on teapots”.")

  tab.click(tea[3])
  expect tab.texts(css(".fed-to")) == List<Text>.filled(3, "Fed to “Raised on teapots”")
  tab.click("Close")
  tab.click("Your bowl")
  expect names(tab) == snails and news(tab) == ""
}

test "a third bowl shows the marks and the deep that it was poured, and its parents keep theirs" {
  set_time_limit(120s)
  (first, second) = two_full_parents()
  tab = arrive_at(first)
  tab.store_file("bowls/second", json.encode(second).bytes)
  tab.click("Pour two together")
  tab.type("Second bowl", second.name)
  tab.click("Pour")
  expect names(tab)[3..].join(" ") == "A7 B8 A8 B9 A9 B1 A1 B2 A2"
  expect marks(tab) == ["A7: kept", "B8: kept", "A8: kept", "B9: kept", "A9: next to go"]
  expect sunken(tab) == "B3 A3 B4 A4 B5 A5 B6 A6 B7"

  tab.click(second.name)
  expect sunken(tab) == "Z"
  tab.click(first.name)
  expect sunken(tab) == "Y"
  tab.click("Shapes")
  expect marks(tab) == ["A6: next to go", "A7: kept", "A8: kept", "A9: kept"]
}

test "a third bowl outlasts its parent, and still names it and its drawings" {
  set_time_limit(120s)
  tab = arrive()
  tab.click("Pour two together")
  tab.click("Pour")
  empty(tab, "Raised on teapots")
  tab.reload()
  expect bowls(tab).sorted() == ["Mixed waters", "Your bowl"]
  tab.click("Mixed waters")
  expect names(tab)[3..] == ["Kessa", "Thalamo", "Nauva"]
  expect tab.is_visible("Poured from “Your bowl” and “Raised on teapots”.")
  tab.click("Kessa")
  expect tab.texts(css(".fed-to")) == List<Text>.filled(3, "Fed to “Raised on teapots”")
}

test "a bowl can't be poured into itself, and Cancel pours nothing" {
  tab = arrive()
  tab.click("Pour two together")
  tab.type("Second bowl", "Your bowl")
  expect tab.is_disabled("Pour") and tab.is_visible("Choose two different bowls.")
  tab.press_in("Name the third bowl", "enter")
  tab.click("Cancel")
  expect bowls(tab).size == 2
}

test "bowls that aren't given names get different ones" {
  tab = arrive()
  for _ in 0..2 {
    wait(1s)
    tab.click("Pour two together")
    tab.click("Pour")
  }

  expect bowls(tab)[2..] == ["Mixed waters", "Mixed waters 2"]
}

test "with only one bowl, there's nothing to pour it with" {
  tab = arrive()
  empty(tab, "Raised on teapots")
  tab.click("Pour two together")
  expect named_in(tab, "Second bowl") == "Choose a bowl" and tab.is_disabled("Pour")
}

test "a drawing that's been rubbed out isn't poured" {
  set_time_limit(120s)
  tab = arrive()
  tab.click("Raised on teapots")
  teapots = drawings(tab)[1..].list()
  rub_out(tab, 1)
  tab.click("Pour two together")
  tab.click("Pour")
  expect tab.is_visible("Poured from “Raised on teapots” and “Your bowl”.")
  expect drawings(tab) == teapots and teapots.size == 6
}

test "rubbing a drawing out of a third bowl leaves it in the bowl that was fed it" {
  set_time_limit(120s)
  tab = arrive()
  feed_tracings(tab, "cat", 1)
  cat = drawings(tab)[0]
  tab.click("Pour two together")
  tab.click("Pour")
  expect drawings(tab).size == 8 and drawings(tab)[0] == cat
  rub_out(tab, 1)
  expect drawings(tab).size == 7 and not drawings(tab).has(cat)
  tab.click("Your bowl")
  expect drawings(tab) == [cat] and news(tab) == ""
}

test "a square and a flat box both stay kept, though a box in between is poured first" {
  set_time_limit(120s)
  var apart = fed_on(three_times(box(400)) + three_times(box(260)))
  for slot in [3, 4] { apart.set_kept(slot, true) }
  apart.rename("Apart")
  tab = arrive_at(fed_on(three_times(box(330))))
  tab.store_file("bowls/second", json.encode(apart).bytes)
  tab.click("Pour two together")
  tab.type("Second bowl", "Apart")
  tab.click("Pour")
  expect marks(tab).sorted() == apart.learned.map(shape => "{shape.name}: kept").sorted()
  expect names(tab).size == 5 and sunken(tab) == ""
}
