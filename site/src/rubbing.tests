import test_tabs { BrowserTab, css, role, wait }
import ./visitor {
  arrive, ask_to_rub_out, choose_for, drawings, feed_tracings, headline, love_for, names, news,
  rub_out, rubbed_out, sightings,
}

with test_tabs

fn picked(tab: BrowserTab) -> Text? {
  tab.attribute(css(".drawings [aria-pressed=true]"), "aria-label")
}

fn loves(tab: BrowserTab) -> List<Text> {
  tab.click("Shapes")
  ["Kessa", "Nauva", "Thalamo"].map(name => love_for(tab, name))
}

test "the visitor is rubbed out only after a yes, and the teapots and their shapes stay" {
  set_time_limit(120s)
  tab = arrive()
  wait(1s)
  tab.click("Raised on teapots")
  (love, before) = (loves(tab), drawings(tab))
  ask_to_rub_out(tab, 1)
  visitor = tab.texts(css(".ingredients li"))
  tab.click("Cancel")
  expect before.size == 7 and drawings(tab) == before and news(tab) == ""
  expect tab.texts(css(".ingredients li")) == visitor

  tab.click("Copy drawing 2 again")
  teapot = tab.texts(css(".ingredients li"))
  rub_out(tab, 1)
  expect news(tab) == rubbed_out and teapot != visitor
  for _ in 0..2 {
    expect drawings(tab) == before[1..] and tab.is_visible("Remembers 6 of a possible 24")
    expect picked(tab) == "Copy drawing 1 again" and tab.texts(css(".ingredients li")) == teapot
    expect loves(tab) == love
    tab.reload()
  }
}

test "a fish that's rubbed out stops stirring, so it takes a fourth to teach a shape" {
  set_time_limit(120s)
  tab = arrive()
  feed_tracings(tab, "fish", 2)
  expect Set.of(sightings(tab)).keys() == ["seen 2 of 3"]
  (second, before) = (tab.texts(css("figcaption li")), drawings(tab))
  rub_out(tab, 2)
  expect drawings(tab) == before[..1] and picked(tab) == "Copy drawing 1 again"
  expect Set.of(sightings(tab)).keys() == ["seen 1 of 3"]
    and tab.texts(css("figcaption li")) == second
  feed_tracings(tab, "fish", 1)
  expect names(tab).size == 3 and news(tab) == ""
  feed_tracings(tab, "fish", 1)
  expect names(tab).size == 4
}

test "with its only drawing rubbed out the sea daydreams, and then meets that drawing afresh" {
  set_time_limit(120s)
  tab = arrive()
  feed_tracings(tab, "cat", 1)
  strokes = tab.count(css("#sheet polyline"))
  expect Set.of(sightings(tab)).keys() == ["seen 1 of 3"]
  rub_out(tab, 1)
  expect headline(tab).starts_with("The sea is daydreaming") and news(tab) == rubbed_out
  expect tab.is_visible("This sea remembers no drawings.") and not tab.is_visible("Rub it out")
  expect sightings(tab) == [] and tab.count(css("#sheet polyline")) == strokes
  wait(1s)
  tab.click("Feed it again")
  expect drawings(tab).size == 1 and news(tab) == ""
}

test "nothing can be rubbed out until it's picked" {
  tab = arrive()
  feed_tracings(tab, "cat", 1)
  tab.click("Dreams")
  tab.click("Watch it daydream")
  tab.click("Drawings")
  expect tab.is_disabled("Rub it out")
  tab.click("Copy drawing 1 again")
  expect tab.is_enabled("Rub it out")
}

test "a drawing that taught shapes isn't rubbed out, and the page names them without asking" {
  set_time_limit(120s)
  tab = arrive()
  tab.click("Raised on teapots")
  choose_for(tab, "Kessa", "Let it go")
  before = drawings(tab)
  ask_to_rub_out(tab, 5)
  expect tab.has_text(role(:alert), "This one taught “Nauva”, “Thalamo”, “Kessa” (in the deep).")
  expect tab.count(css("dialog")) == 0 and news(tab) == ""
  tab.click("Copy drawing 7 again")
  expect tab.count(role(:alert)) == 0
  tab.click("Rub it out")
  expect tab.has_text(role(:alert), "This one taught “Kessa” (in the deep).")
  expect drawings(tab) == before
}

test "the sea has the dreams that it was owed before a drawing was rubbed out" {
  set_time_limit(120s)
  tab = arrive()
  tab.set_reduced_motion(true)
  feed_tracings(tab, "cat", 2)
  tab.set_frame_rate(1)
  wait(11m)
  rub_out(tab, 1)
  tab.reload()
  expect news(tab) == "While it was left alone, it had 1 dream."
}

test "the keyboard can rub a drawing out, and is then still in the notes" {
  set_time_limit(120s)
  tab = arrive()
  count = each(1, 2)
  feed_tracings(tab, "cat", count)
  tab.click("Drawings")
  tab.press_in("Copy drawing {count} again", "enter")
  tab.press("tab")
  tab.press("enter")
  expect tab.is_focused("Cancel")
  tab.press("escape")
  expect tab.is_focused("Rub it out") and tab.count(css(".drawings li")) == count
  tab.press("enter")
  tab.press("tab")
  tab.press("enter")
  expect tab.is_focused(role(:tabpanel)) and tab.count(css(".drawings li")) == count - 1
}

test "a finger can rub a drawing out on a phone, and the news comes into sight" {
  set_time_limit(120s)
  tab = arrive()
  tab.resize(320, 568)
  tab.click("Raised on teapots")
  for target in ["Drawings", "Copy drawing 1 again", "Rub it out", "Yes, rub it out"] {
    wait(1s)  // A quicker tap in the same place would count as a double press.
    tab.tap(target)
    expect not tab.overflows_horizontally(css("html"))
  }

  box = tab.bounding_box(css(".news"))
  expect news(tab) == rubbed_out and 0.0 <= box.y and box.y + box.height <= 568.0
}
