import json
import test_tabs { BrowserTab, css, role }
import ./rules/bowl { Bowl, pour }
import ./rules/letters { two_full_parents }
import ./rules/samples { noon }
import ./visitor {
  arrive, arrive_at, bottle_open_bowl, bowls, drawings, gap_in, marks, names, open_bowl,
  pick_from_menu, rub_out, sunken,
}

with test_tabs

// An earlier version of the page bottled this bowl, after it had been fed three spirals.
const bottle_of_spirals: [u8] = embed "bottles/spirals.sea.json"

// This one was bottled before shapes could be kept or sink. It has two shapes and three dreams.
const bottle_of_dreams: [u8] = embed "bottles/dreamer.sea.json"

fn bottle_of_teapots(tab: BrowserTab) -> Text {
  tab.click("Raised on teapots")
  bottle_open_bowl(tab)
}

fn uncork(tab: BrowserTab, text: Str) {
  pick_from_menu(tab, "Swap bowls with a friend")
  tab.add_file("gift.json", "application/json", text.bytes)
  tab.type(css("input[type=file]"), "gift.json")
}

test "a bottled bowl opens with all its shapes, beside the one that has its name" {
  tab = arrive()
  bottle = bottle_of_teapots(tab)
  expect tab.downloads()[0].name == "Raised on teapots.sea.json"
  shapes = names(tab)
  uncork(tab, bottle)
  expect open_bowl(tab) == "Raised on teapots 2" and names(tab) == shapes and bowls(tab).size == 3
}

test "an old bottle's spiral keeps its name, its love and its drawings, and is open" {
  tab = arrive()
  uncork(tab, bottle_of_spirals.utf8_lossy())
  expect names(tab) == ["Reed", "Swell", "Bubble", "Mith"]
  tab.click("Drawings")
  tab.click("Copy drawing 1 again")
  expect tab.texts(css(".ingredients li"))[0] == "Mith ×1 97%"
  tab.click("Shapes")

  // Its ends are 280 apart, and it's 553 wide.
  expect 0.98 < gap_in(tab, ".places li:nth-child(4) polyline") < 1.04

  tab.click("Mith")
  expect tab.has_text(css("dialog"), "love for it is 30 out of 100")
  for i, start in ["470,500 ", "520,500 ", "570,500 "] {
    teacher = ".teachers li:nth-child({i + 1})"
    marked = tab.attribute(css("{teacher} .marked polyline"), "points") else ""
    expect marked.starts_with(start)
    expect tab.attribute(css("{teacher} .whole polyline"), "points") == marked
  }
}

test "a bottle that's cut short, or whose lesson points outside its drawing, is refused" {
  tab = arrive()
  bottle = bottle_of_teapots(tab)
  for damaged in [bottle.first_bytes(5000), bottle.replace(`"stroke":0`, `"stroke":30`)] {
    uncork(tab, damaged)
    expect tab.has_text(role(:alert), "There's no living sea in “gift.json”")
    tab.click("Close")
  }

  expect bowls(tab).size == 2
}

test "a bottle may have 4,000,000 bytes, but no more" {
  set_time_limit(120s)
  tab = arrive()
  bottle = bottle_of_teapots(tab)
  uncork(tab, bottle + " ".repeat(4_000_001 - bottle.size))
  expect tab.has_text(role(:alert), "It's damaged, or isn't a bottle.")
  tab.click("Close")
  expect bowls(tab).size == 2
  uncork(tab, bottle + " ".repeat(4_000_000 - bottle.size))
  expect open_bowl(tab) == "Raised on teapots 2"
}

test "marks and the deep travel in a bottle, which is refused if it has too many of either" {
  set_time_limit(120s)
  (first, second) = two_full_parents()
  third = pour(first, second, "Third", noon)
  tab = arrive_at(third)
  bottle = bottle_open_bowl(tab)
  expect json.decode<Bowl>(bottle).deep == third.deep
  uncork(tab, bottle)
  expect open_bowl(tab) == "Third 2"
  expect marks(tab) == ["A7: kept", "B8: kept", "A8: kept", "B9: kept", "A9: next to go"]
  expect sunken(tab) == "B3 A3 B4 A4 B5 A5 B6 A6 B7"
  tab.click("B7")
  expect tab.count(css(".teachers li")) == 3
  tab.click("Close")

  five_kept = bottle.replace(`"love":100,"is_kept":false`, `"love":100,"is_kept":true`)
  ten_sunken = bottle.replace(`"deep":[`, `"deep":[` + json.encode(first.deep[0]) + ",")
  for damaged in [five_kept, ten_sunken] {
    uncork(tab, damaged)
    expect tab.has_text(role(:alert), "It's damaged, or isn't a bottle.")
    tab.click("Close")
  }

  expect bowls(tab).size == 4
}

test "an older bottle or saved bowl has its shapes and dreams, nothing kept and an empty deep" {
  tab = arrive()
  if each(true, false) {
    uncork(tab, bottle_of_dreams.utf8_lossy())
  } else {
    tab.store_file("bowls/old", bottle_of_dreams)
    tab.click("Doodles")
  }

  expect names(tab)[3..] == ["Bruva", "Corath"] and marks(tab) == [] and sunken(tab) == ""

  // It has had four more since it was bottled.
  tab.click("Dreams")
  expect tab.count(css(".dreams li")) == 7
  expect tab.attribute(css(".dreams li:last-child svg"), "aria-label") == "A flower"
}

test "a rubbed-out drawing is nowhere in a new bottle, and is still in an earlier one" {
  set_time_limit(120s)
  tab = arrive()
  before = bottle_of_teapots(tab)
  rub_out(tab, 1)
  after = bottle_open_bowl(tab)
  for stroke in json.decode<Bowl>(before).memories[0].drawing.strokes {
    specks = stroke.map(speck => json.fill(`{"x":?,"y":?}`, Int(speck.x), Int(speck.y))).join(",")
    expect before.contains(specks) and not after.contains(specks)
  }

  for (bottle, count) in [(before, 7), (after, 6)] {
    uncork(tab, bottle)
    expect drawings(tab).size == count
  }
}
