// How the page fits a phone, and screens of other shapes.
import test_tabs { BrowserTab, css }
import ./rules/lessons { Learned }
import ./rules/letters { bowl_of, letters }
import ./visitor {
  arrive, arrive_at, feed_tracings, marks, news, pick_from_menu, rename_bowl, sheet,
}

with test_tabs

// The page can be scrolled so that the whole sheet and its buttons show at once.
fn expect_sheet_fits(tab: BrowserTab, width: Int, height: Int) {
  tab.resize(width, height)
  paper = tab.bounding_box(sheet)
  expect (paper.width - paper.height).abs() < 1.0 and paper.width >= 200.0
  for box in ["Feed the sea", "Undo", "Clear"].map(label => tab.bounding_box(label)) + [paper] {
    expect paper.y <= box.y and box.y + box.height - paper.y <= F64(height)
    expect 0.0 <= box.x and box.x + box.width <= F64(width)
  }

  expect not tab.overflows_horizontally(css("html"))

  // A swipe on the sheet draws, so one that fills the screen's height needs room beside it.
  if width > height { expect F64(width) - paper.width >= 100.0 }
}

test "a small phone held sideways shows the sheet with its buttons, and inks under the finger" {
  set_time_limit(120s)
  tab = arrive()
  (width, height) = each((667, 375), (640, 360), (568, 320))
  expect_sheet_fits(tab, width, height)
  tab.finger_down(sheet, 250.0, 750.0)
  tab.finger_move(sheet, 750.0, 750.0)
  tab.finger_up()
  (paper, ink) = (tab.bounding_box(sheet), tab.bounding_box(css("#sheet polyline")))
  expect (ink.x - paper.x - paper.width * 0.25).abs() < 4.0
  expect (ink.y - paper.y - paper.height * 0.75).abs() < 4.0
  expect (ink.width - paper.width * 0.5).abs() < 8.0
}

// These sizes are on both sides of each width at which the layout changes.
test "the sheet and its buttons fit every other screen too" {
  set_time_limit(180s)
  tab = arrive()
  for width in [320, 390, 479, 480, 568, 672, 673, 844, 1056, 1057, 1360, 1920] {
    for height in [280, 320, 390, 480, 600, 850] {
      if width >= 400 or height >= 480 { expect_sheet_fits(tab, width, height) }
    }
  }
}

test "the page fits a phone, and a feeding brings the bowl into sight" {
  tab = arrive()
  tab.resize(360, 640)
  for _ in 0..3 { pick_from_menu(tab, "Fill a new bowl") }
  feed_tracings(tab, "cat", 1)
  expect not tab.overflows_horizontally(css("html"))
  expect -1.0 <= tab.bounding_box(css("#bowl")).y < 380.0
}

fn fits(tab: BrowserTab) -> Bool { not tab.overflows_horizontally(css("html, dialog")) }

test "a phone has room for the widest name, wherever a bowl's or a shape's is shown" {
  set_time_limit(120s)
  widest = "W".repeat(40)
  tab = arrive()
  tab.resize(360, 640)
  rename_bowl(tab, widest)
  feed_tracings(tab, "snail", 3)
  tab.click("See where it came from")
  tab.type("Your name for it", widest)
  tab.press("enter")
  expect fits(tab)
  tab.click("Close")
  expect fits(tab)
  tab.click("Pour two together")
  tab.type("Name the third bowl", widest)
  expect fits(tab)
  tab.click("Pour")
  expect fits(tab)
  pick_from_menu(tab, "Empty this bowl")
  expect fits(tab)
}

test "a phone has room for the marks, the deep and their dialogs, with the widest names" {
  set_time_limit(120s)
  wide = letters("A B C D E F G H I R S T U V W X Y Z")
    .map(shape => { Learned { ..shape, name: shape.name + "W".repeat(39) } })

  tab = arrive_at(bowl_of(wide[..9], deep: wide[9..]))
  tab.resize(360, 640)
  tab.click(wide[0].name)
  tab.click("Let it go")
  expect fits(tab)
  tab.click("Cancel")
  tab.click("Keep it safe")
  expect fits(tab)
  tab.click("Close")
  expect marks(tab).size == 2 and fits(tab)
  tab.click("The deep")
  tab.click(wide[17].name)
  expect fits(tab)
  tab.click("Bring it back")
  expect news(tab).ends_with("has sunk in its place.") and fits(tab)
}
