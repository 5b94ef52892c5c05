import test_tabs { css, wait }
import ./visitor { arrive, draw, feed_stroke, feed_tracings, headline, names, news }

with test_tabs

test "the caption adds up the pieces of a copy" {
  tab = arrive()
  expect tab.is_disabled("Feed the sea")

  // The lines have 61 and 30 specks, and the dot has 9.
  draw(tab, [(100, 200), (825, 200)])
  draw(tab, [(100, 600), (453, 600)])
  draw(tab, [(800, 800)])
  tab.click("Feed the sea")
  expect headline(tab) == "A copy in 3 pieces, explaining 100% of the drawing."
  expect tab.texts(css(".ingredients li")) == ["Reed ×2 91%", "Bubble ×1 9%"]
}

test "a copy that runs out of pieces says how much it left out" {
  set_time_limit(120s)
  tab = arrive()
  for i in 0..20 { draw(tab, [(100 + i % 5 * 200, 100 + i / 5 * 200)]) }
  tab.click("Feed the sea")
  expect headline(tab) == "A copy in 14 pieces, explaining 70% of the drawing."
}

test "a fed drawing fades, a new stroke replaces it, and Undo brings it back" {
  tab = arrive()
  feed_tracings(tab, "teapot", 1)
  expect tab.count(css(".fed polyline")) == 6
  draw(tab, [(100, 200), (800, 200)])
  expect tab.count(css("#sheet polyline")) == 1
  tab.click("Undo")
  tab.click("Undo")
  expect tab.count(css("#sheet polyline")) == 6 and tab.count(css(".fed")) == 0
}

test "the third snail teaches a shape, but the same snail three times doesn't" {
  tab = arrive()
  feed_tracings(tab, "snail", 1)
  for _ in 0..3 {
    wait(1s)
    tab.click("Feed it again")
    expect news(tab).starts_with("It has met this very drawing before")
  }

  feed_tracings(tab, "snail", 1)
  expect news(tab) == ""
  feed_tracings(tab, "snail", 1)
  expect news(tab).starts_with("It has learned a new shape")
}

test "feeding a drawing again can teach its second shape, and moves love" {
  tab = arrive()
  for x in [100, 200, 300] {
    draw(tab, [(x, 100), (x, 460), (x + 360, 460)])
    draw(tab, [(x, 600), (x + 120, 900), (x + 240, 600)])
    tab.click("Feed the sea")
  }

  expect names(tab).size == 4 and tab.texts(css(".notions .ripe")) == ["seen 3 of 3"]
  wait(1s)
  tab.click("Feed it again")
  expect names(tab).size == 5 and news(tab).starts_with("It has learned a new shape")

  // The L has 61 of the drawing's 115 specks, so love goes an eighth of the way from 300 to 530.
  expect tab.attribute(css(".places li:nth-child(4) meter"), "value") == "328"
}

test "after a reload, the sea raises its last copy again" {
  tab = arrive()
  feed_tracings(tab, "snail", 4)
  before = tab.texts(css(".ingredients li"))
  tab.reload()
  expect tab.texts(css(".ingredients li")) == before and before.size >= 3
}

test "a tiny triangle gets no copy, but is remembered" {
  tab = arrive()
  feed_stroke(tab, [(500, 500), (540, 500), (520, 465), (500, 500)])
  expect headline(tab) == "None of its shapes explains any of that drawing."
  expect tab.texts(css(".ingredients li")) == []
  tab.click("Drawings")
  expect tab.is_visible("Remembers 1 of a possible 24")
}
