import test_tabs { BrowserTab, css, open_tab, role, wait }
import ./visitor { arrive, bowls, feed_tracings, gap_in, names, open_bowl, pick_from_menu }

with test_tabs

// An earlier version of the page bottled this bowl, after it had been fed three spirals.
const bottle_of_spirals: [u8] = embed "bottles/spirals.sea.json"

fn bottle_of_teapots(tab: BrowserTab) -> Text {
  tab.click("Raised on teapots")
  pick_from_menu(tab, "Swap bowls with a friend")
  tab.click("Bottle this bowl")
  tab.click("Close")
  tab.downloads()[0].text()
}

fn uncork(tab: BrowserTab, text: Str) {
  pick_from_menu(tab, "Swap bowls with a friend")
  tab.add_file("gift.json", "application/json", text.bytes)
  tab.type(css("input[type=file]"), "gift.json")
}

test "a bottled bowl opens with all its shapes, beside the one that has its name" {
  tab = arrive()
  bottle = bottle_of_teapots(tab)
  expect tab.downloads()[0].name == "Raised on teapots.sea.json"
  shapes = names(tab)
  uncork(tab, bottle)
  expect open_bowl(tab) == "Raised on teapots 2" and names(tab) == shapes and bowls(tab).size == 3
}

test "an old bottle's spiral keeps its name, its love and its drawings, and is open" {
  tab = arrive()
  uncork(tab, bottle_of_spirals.utf8_lossy())
  expect names(tab) == ["Reed", "Swell", "Bubble", "Mith"]
  tab.click("Drawings")
  tab.click("Copy drawing 1 again")
  expect tab.texts(css(".ingredients li"))[0] == "Mith ×1 97%"
  tab.click("Shapes")

  // Its ends are 280 apart, and it's 553 wide.
  expect 0.98 < gap_in(tab, ".places li:nth-child(4) polyline") < 1.04

  tab.click("Mith")
  expect tab.has_text(css("dialog"), "love for it is 30 out of 100")
  for i, start in ["470,500 ", "520,500 ", "570,500 "] {
    teacher = ".teachers li:nth-child({i + 1})"
    marked = tab.attribute(css("{teacher} .marked polyline"), "points") else ""
    expect marked.starts_with(start)
    expect tab.attribute(css("{teacher} .whole polyline"), "points") == marked
  }
}

test "a bottle that's cut short, or whose lesson points outside its drawing, is refused" {
  tab = arrive()
  bottle = bottle_of_teapots(tab)
  for damaged in [bottle.first_bytes(5000), bottle.replace(`"stroke":0`, `"stroke":30`)] {
    uncork(tab, damaged)
    expect tab.has_text(role(:alert), "There's no living sea in “gift.json”")
    tab.click("Close")
  }

  expect bowls(tab).size == 2
}

test "a saved bowl that can't be read is reported, and the others still open" {
  tab = arrive()
  tab.store_file("bowls/broken", `{"name":`.bytes)
  tab.reload()
  expect tab.has_text(role(:alert), "1 saved bowl couldn't be read") and bowls(tab).size == 2
}
