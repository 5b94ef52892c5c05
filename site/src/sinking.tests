import test_tabs { BrowserTab, css, role, wait }
import ./rules/letters { bowl_of, dream_of, letter, letters, seen_twice }
import ./visitor {
  arrive, arrive_at, choose_for, color_of, feed_letter, feed_tracings, gap_in, headline, love_for,
  marks, names, news, sunken,
}

with test_tabs

test "a young sea's deep is empty, and says so" {
  tab = arrive()
  expect sunken(tab) == "" and tab.screen().contains("The deep is empty.")
}

test "a sunken shape shows its outline, and opens to the drawings that taught it" {
  tab = arrive_at(bowl_of(letters("A"), deep: letters("E C")))
  expect sunken(tab) == "E C" and tab.is_visible("Holds 2 of a possible 9")

  // E is a square, and C is one without its top.
  expect gap_in(tab, ".sunken li:nth-child(1) polyline") == 0.0
  expect gap_in(tab, ".sunken li:nth-child(2) polyline") > 1.9

  tab.click("C")
  for i, start in ["200,200 ", "250,200 ", "300,200 "] {
    marked = ".teachers li:nth-child({i + 1}) .marked polyline"
    expect (tab.attribute(css(marked), "points") else "").starts_with(start)
    expect gap_in(tab, marked) > 390.0
  }

  tab.press("escape")
  expect tab.count(css("dialog")) == 0 and tab.is_focused("C")
}

test "letting the pot go takes the visitor's handle at once, and leaves the other shapes alone" {
  tab = arrive()
  tab.click("Raised on teapots")
  others = ["Nauva", "Thalamo"]
  before = others.map(name => (color_of(tab, name), love_for(tab, name)))
  choose_for(tab, "Kessa", "Let it go")
  expect tab.is_visible("Knows 5 of a possible 12")
  expect news(tab) == "It has let Kessa sink to the deep."
  expect others.map(name => (color_of(tab, name), love_for(tab, name))) == before
  expect tab.texts(css(".ingredients li")) == ["Bubble ×3 56%", "Swell ×2 35%", "Reed ×1 8%"]

  expect sunken(tab) == "Kessa"
  tab.click("Kessa")
  expect tab.texts(css(".fed-to")) == List<Text>.filled(3, "Fed to “Raised on teapots”")
  expect tab.count(css(".whole polyline")) == 18
}

test "the pot comes back after a reload, and the visitor has its handle again" {
  set_time_limit(120s)
  tab = arrive()
  wait(1s)
  tab.click("Raised on teapots")
  before = tab.texts(css(".ingredients li"))
  choose_for(tab, "Kessa", "Let it go")
  tab.reload()
  expect sunken(tab) == "Kessa"
  tab.press_in("Kessa", "enter")
  expect not tab.screen().contains("will sink")
  tab.press("shift+tab")
  tab.press("enter")
  expect tab.is_focused(role(:tabpanel)) and news(tab) == "Kessa is back from the deep."
  expect tab.texts(css(".ingredients li")) == before and before[0] == "Kessa ×3 56%"
  expect sunken(tab) == ""
  tab.click("Shapes")
  expect tab.is_visible("Knows 6 of a possible 12") and love_for(tab, "Kessa") == "300"
}

test "the pot can't come back while the sea knows one that it has learned afresh" {
  set_time_limit(120s)
  tab = arrive()
  tab.click("Raised on teapots")
  choose_for(tab, "Kessa", "Let it go")
  feed_tracings(tab, "teapot", 1)
  [_, _, _, "Nauva", "Thalamo", fresh] = names(tab) else panic("it should learn one shape")
  expect tab.count(css(".fresh polyline")) == 2 and sunken(tab) == "Kessa"
  tab.click("Kessa")
  tab.click("Bring it back")
  expect tab.has_text(role(:alert), "while the sea knows “{fresh}”, which looks like it.")
  tab.click("Close")

  tab.click("Shapes")
  choose_for(tab, fresh, "Let it go")
  expect sunken(tab) == "{fresh} Kessa"
  choose_for(tab, "Kessa", "Bring it back")
  expect sunken(tab) == fresh
}

// The color and the line of each piece in the last dream's picture.
fn last_dream(tab: BrowserTab) -> List<Text?> {
  pieces = ".dreams li:last-child g"
  List.filled_by(tab.count(css(pieces)), i => "{pieces}:nth-child({i + 1})").flat_map(piece => {
    [tab.attribute(css(piece), "style"), tab.attribute(css("{piece} polyline"), "points")]
  })
}

test "a dream that's on show fades with its shape, and otherwise stays just as it was" {
  dreams = [dream_of(3, 0, 0), dream_of(4, 5, 1)]
  tab = arrive_at(bowl_of(letters("A B C"), dreams: dreams, visited_at: Clock.now()))
  tab.click("Dreams")
  before = last_dream(tab)
  is_of_a = each(true, false)
  tab.click(css(".dreams li:nth-child({if is_of_a { 1 } else { 2 }}) button"))
  tab.click("Shapes")
  choose_for(tab, "A", "Let it go")
  expect marks(tab) == []

  tab.click("Dreams")
  expect tab.count(css(".dreams li")) == 1 and last_dream(tab) == before and before.size == 22
  expect headline(tab) == if is_of_a { "That dream has faded." } else { "It dreamed of a tree." }
  expect tab.texts(css(".ingredients li")).join(" ") == if is_of_a { "" } else { "B C Swell" }
  expect tab.count(css(".dreams [aria-pressed=true]")) == if is_of_a { 0 } else { 1 }
}

test "a swap loses nothing from a full deep, and letting go asks first, naming what it would lose" {
  set_time_limit(120s)
  learned = letters("A B") + [letter("C", 1)].list() + letters("D E F G H I")
  tab = arrive_at(bowl_of(learned, deep: letters("R S T U V W X Y Z")))
  tab.click("The deep")
  tab.click("Z")
  expect tab.is_visible("The bowl is full, so “C” will sink if this one comes back.")
  tab.click("Bring it back")
  expect news(tab) == "Z is back from the deep. C has sunk in its place."
  expect sunken(tab) == "C R S T U V W X Y"

  tab.click("Shapes")
  tab.click("D")
  tab.click("Let it go")
  expect tab.is_visible("Lose “Y” for good?")
  tab.click("Cancel")
  tab.click("Close")
  expect names(tab).size == 12 and sunken(tab) == "C R S T U V W X Y"

  tab.click("Shapes")
  tab.click("D")
  tab.click("Let it go")
  tab.click("Lose it")
  expect tab.count(css("dialog")) == 0 and tab.is_visible("Knows 11 of a possible 12")
  expect sunken(tab) == "D C R S T U V W X"
}

test "the keyboard can let a shape go, and is then still in the notes" {
  tab = arrive_at(bowl_of(letters("A B"), deep: letters("R S T U V W X Y Z")))
  tab.press_in(each("A", "B"), "enter")
  while not tab.is_focused("Let it go") { tab.press("shift+tab") }
  tab.press("enter")
  tab.press("escape")
  expect tab.is_focused("Let it go")
  tab.press("enter")
  tab.press_in("Lose it", "enter")
  expect names(tab).size == 4 and tab.is_focused(role(:tabpanel))
}

test "the news names the shape that a feeding pushes out of the deep, if there is one" {
  set_time_limit(120s)
  (deep, loss) =
    each(("R S T U V W X Y", ""), ("R S T U V W X Y Z", " Z, the oldest there, is lost for good."))
  shapes = [letter("A", 2)].list() + letters("B C D E F G H I")
  tab = arrive_at(bowl_of(shapes, deep: letters(deep), memories: seen_twice("J")))
  feed_letter(tab, "J")
  growth = "It has learned a new shape, {names(tab)[3]}. To make room, it forgot A."
  expect news(tab) == "{growth} That has sunk to the deep.{loss} See where it came from"
  expect sunken(tab) == "A R S T U V W X Y"
}
