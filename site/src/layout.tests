// How the sheet fits the screen.
import test_tabs { BrowserTab, css }
import ./visitor { arrive, sheet }

with test_tabs

// The page can be scrolled so that the whole sheet and its buttons show at once.
fn expect_sheet_fits(tab: BrowserTab, width: Int, height: Int) {
  tab.resize(width, height)
  paper = tab.bounding_box(sheet)
  expect (paper.width - paper.height).abs() < 1.0 and paper.width >= 200.0
  for box in ["Feed the sea", "Undo", "Clear"].map(label => tab.bounding_box(label)) + [paper] {
    expect paper.y <= box.y and box.y + box.height - paper.y <= F64(height)
    expect 0.0 <= box.x and box.x + box.width <= F64(width)
  }

  expect not tab.overflows_horizontally(css("html"))

  // A swipe on the sheet draws, so one that fills the screen's height needs room beside it.
  if width > height { expect F64(width) - paper.width >= 100.0 }
}

test "a small phone held sideways shows the sheet with its buttons, and inks under the finger" {
  set_time_limit(120s)
  tab = arrive()
  (width, height) = each((667, 375), (640, 360), (568, 320))
  expect_sheet_fits(tab, width, height)
  tab.finger_down(sheet, 250.0, 750.0)
  tab.finger_move(sheet, 750.0, 750.0)
  tab.finger_up()
  (paper, ink) = (tab.bounding_box(sheet), tab.bounding_box(css("#sheet polyline")))
  expect (ink.x - paper.x - paper.width * 0.25).abs() < 4.0
  expect (ink.y - paper.y - paper.height * 0.75).abs() < 4.0
  expect (ink.width - paper.width * 0.5).abs() < 8.0
}

// These sizes are on both sides of each width at which the layout changes.
test "the sheet and its buttons fit every other screen too" {
  set_time_limit(180s)
  tab = arrive()
  for width in [320, 390, 479, 480, 568, 672, 673, 844, 1056, 1057, 1360, 1920] {
    for height in [280, 320, 390, 480, 600, 850] {
      if width >= 400 or height >= 480 { expect_sheet_fits(tab, width, height) }
    }
  }
}
