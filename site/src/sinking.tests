import test_tabs { css }
import ./rules/letters { bowl_of, letters }
import ./visitor { arrive, arrive_at, gap_in, sunken }

with test_tabs

test "a young sea's deep is empty, and says so" {
  tab = arrive()
  expect sunken(tab) == "" and tab.screen().contains("The deep is empty.")
}

test "a sunken shape shows its outline, and opens to the drawings that taught it" {
  tab = arrive_at(bowl_of(letters("A"), deep: letters("E C")))
  expect sunken(tab) == "E C" and tab.is_visible("Holds 2 of a possible 9")

  // E is a square, and C is one without its top.
  expect gap_in(tab, ".sunken li:nth-child(1) polyline") == 0.0
  expect gap_in(tab, ".sunken li:nth-child(2) polyline") > 1.9

  tab.click("C")
  for i, start in ["200,200 ", "250,200 ", "300,200 "] {
    marked = ".teachers li:nth-child({i + 1}) .marked polyline"
    expect (tab.attribute(css(marked), "points") else "").starts_with(start)
    expect gap_in(tab, marked) > 390.0
  }

  tab.press("escape")
  expect tab.count(css("dialog")) == 0 and tab.is_focused("C")
}
