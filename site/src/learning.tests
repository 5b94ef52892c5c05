import test_tabs { BrowserTab, css }
import ./visitor {
  arrive, draw, feed_stroke, feed_tracings, gap_in, leave_for, names, news, pick_from_menu,
  sightings,
}

with test_tabs

// An L whose top is at this x, and a line that's far from it.
fn feed_an_l_and_a_line(tab: BrowserTab, x: Int) {
  draw(tab, [(x, 100), (x, 340), (x + 240, 340)])
  draw(tab, [(100, 800), (900, 800)])
  tab.click("Feed the sea")
}

fn first_point(tab: BrowserTab, selector: Str) -> Text {
  (tab.attribute(css(selector), "points") else "").cut(' ').0
}

test "README.md's example teaches a pot with its handle" {
  set_time_limit(120s)
  tab = arrive()
  pick_from_menu(tab, "Fill a new bowl")
  feed_tracings(tab, "teapot", 1)
  expect names(tab).size == 3 and Set.of(sightings(tab)).keys() == ["seen 1 of 3"]
  feed_tracings(tab, "teapot", 2)
  expect news(tab).starts_with("It has learned a new shape")
  tab.click("See where it came from")
  expect tab.count(css(".teachers li")) == 3 and tab.count(css(".marked polyline")) == 6
}

test "a piece is counted up to three, and then takes a place in the vocabulary" {
  tab = arrive()
  expect names(tab) == ["Reed", "Swell", "Bubble"] and tab.count(css(".vacant")) == 9
  expect sightings(tab).is_empty()
  feed_an_l_and_a_line(tab, 100)
  expect sightings(tab) == ["seen 1 of 3"]
  feed_an_l_and_a_line(tab, 200)
  expect sightings(tab) == ["seen 2 of 3"]
  feed_an_l_and_a_line(tab, 300)
  expect sightings(tab).is_empty() and names(tab).size == 4
  expect tab.is_visible("Knows 4 of a possible 12")

  // The line has 67 specks, and the L has 41.
  expect tab.texts(css(".ingredients li")) == ["Reed ×1 62%", "{names(tab)[3]} ×1 38%"]
}

test "a tall U is open among the stirrings, on its card and in dreams" {
  tab = arrive()
  for x in [300, 350, 400] {
    feed_stroke(tab, [(x, 200), (x, 800), (x + 160, 800), (x + 160, 200)])

    // Its mouth is 160 wide, and it's 600 tall.
    glyph = if x < 400 { ".notions li:first-child" } else { ".places li:nth-child(4)" }
    expect 0.5 < gap_in(tab, "{glyph} polyline") < 0.56
  }

  expect tab.texts(css(".ingredients li")) == ["{names(tab)[3]} ×1 100%"]

  amber = tab.attribute(css(".places li:nth-child(4) g"), "style") else panic("no color")
  leave_for(tab, 10m)
  tab.click("Dreams")
  expect gap_in(tab, ".dreams g:nth-child(1 of [style='{amber}']) polyline") > 10.0
}

test "a shape shows the three drawings that taught it, and marks its piece in each" {
  tab = arrive()
  feed_an_l_and_a_line(tab, 100)
  feed_tracings(tab, "visitor", 1)
  for x in [200, 300] { feed_an_l_and_a_line(tab, x) }
  tab.click("See where it came from")
  expect tab.texts(css(".fed-to")) == List<Text>.filled(3, "Fed to “Your bowl”")
  expect tab.count(css(".whole polyline")) == 6
  for i in 1..=3 {
    expect first_point(tab, ".teachers li:nth-child({i}) .marked polyline") == "{i}00,100"
  }

  expect tab.has_text(css("dialog"), "love for it is 30 out of 100")
  expect tab.attribute(css("meter"), "value") == "300"
    and tab.attribute(css("meter"), "max") == "1000"
}

test "an innate shape says that no drawing taught it, and can't be renamed" {
  tab = arrive()
  tab.click("Swell")
  expect tab.has_text(css("dialog"), "No drawing taught it") and tab.count(css("dialog input")) == 0
  tab.press("escape")
  expect tab.count(css("dialog")) == 0
}

test "a learned shape keeps the name that it's given, unless that's blank" {
  tab = arrive()
  feed_tracings(tab, "snail", 3)
  tab.click("See where it came from")
  tab.type("Your name for it", "  Foot ")
  tab.press("enter")
  tab.type("Your name for it", "  ")
  tab.click("Close")
  tab.reload()
  expect names(tab) == ["Reed", "Swell", "Bubble", "Foot"]
}

test "a name that's typed is kept when Escape closes the dialog" {
  tab = arrive()
  feed_tracings(tab, "snail", 3)
  tab.click("See where it came from")
  tab.type("Your name for it", "Foot")
  tab.press("escape")
  expect names(tab)[3] == "Foot"
}

test "a full vocabulary stays at twelve, and the page says what was forgotten" {
  set_time_limit(120s)
  tab = arrive()
  for stencil in ["teapot", "fish", "snail"] { feed_tracings(tab, stencil, 6) }
  before = names(tab)
  feed_tracings(tab, "boat", 3)
  after = names(tab)
  expect before.size == 12 and after.size == 12
  [gone] = before.filter(name => not after.has(name)) else panic("one shape should go")
  [come] = after.filter(name => not before.has(name)) else panic("one shape should come")
  expect tab.has_text(css(".news"), "new shape, {come}. To make room, it forgot {gone}.")
}
