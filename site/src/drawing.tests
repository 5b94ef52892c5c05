import test_tabs { BrowserTab, css }
import ./visitor { arrive, draw, sheet }

with test_tabs

const out_of_ink = "That's all the ink that the sea can take in at once."

fn strokes(tab: BrowserTab) -> Int { tab.count(css("#sheet polyline")) }

test "a stroke lands where the pen went" {
  tab = arrive()
  expect strokes(tab) == 0 and tab.is_disabled("Undo") and tab.is_disabled("Clear")
  draw(tab, [(100, 200), (140, 200)])
  expect tab.attribute(css("#sheet polyline"), "points") == "100,200 112,200 124,200 136,200"
}

test "Undo takes back a stroke, a tracing or a clearing" {
  tab = arrive()
  draw(tab, [(100, 200), (500, 200)])
  draw(tab, [(300, 300)])
  tab.click("Trace a teapot")
  expect strokes(tab) == 6
  tab.click("Clear")
  for left in [6, 2, 1, 0] {
    tab.click("Undo")
    expect strokes(tab) == left
  }

  expect tab.is_disabled("Undo")
}

test "Undo in the middle of a stroke takes it back, and the pen draws no more" {
  tab = arrive()
  tab.point_at(sheet, 100.0, 100.0)
  tab.pointer_down()
  tab.point_at(sheet, 400.0, 100.0)
  expect strokes(tab) == 1
  tab.press("ctrl+z")
  tab.point_at(sheet, 400.0, 400.0)
  tab.pointer_up()
  expect strokes(tab) == 0
}

test "a second finger doesn't disturb the first" {
  tab = arrive()
  tab.finger_down(sheet, 100.0, 200.0, finger: 1)
  tab.finger_down(sheet, 800.0, 800.0, finger: 2)
  tab.finger_move(sheet, 900.0, 900.0, finger: 2)
  tab.finger_up(finger: 2)
  tab.finger_move(sheet, 140.0, 200.0, finger: 1)
  tab.finger_up(finger: 1)
  expect tab.attribute(css("#sheet polyline"), "points") == "100,200 112,200 124,200 136,200"
}

test "the page says when the ink has run out, and Undo gives it back" {
  tab = arrive()
  draw(tab, List.filled_by(16, i => (50 + i % 2 * 900, 50 + i * 50)))
  draw(tab, [(500, 950), (600, 950)])
  expect tab.is_visible(out_of_ink) and strokes(tab) == 1
  tab.click("Undo")
  expect not tab.is_visible(out_of_ink) and strokes(tab) == 0
}

test "a right click leaves no ink, and the sheet takes 40 dots but no more" {
  set_time_limit(120s)
  tab = arrive()
  tab.right_click(sheet)
  expect strokes(tab) == 0 and tab.is_disabled("Feed the sea")
  for i in 0..41 { draw(tab, [(100 + i % 7 * 120, 100 + i / 7 * 120)]) }
  expect strokes(tab) == 40 and tab.is_visible(out_of_ink)
  tab.click("Undo")
  expect strokes(tab) == 39 and not tab.is_visible(out_of_ink)
}
