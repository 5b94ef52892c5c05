import test_tabs { BrowserTab, TestColor, css, wait }
import ./rules/letters { bowl_of, letters }
import ./rules/samples { at, memory_of }
import ./visitor { arrive, arrive_at, choose_for, draw, feed_stroke, names, pick_from_menu }

with test_tabs

// The color at a point of the picture, which is 720 wide.
fn color_at(tab: BrowserTab, x: Int, y: Int) -> TestColor {
  scale = tab.bounding_box(css("#bowl")).width / 720.0
  tab.color_at(css("#bowl"), F64(x) * scale, F64(y) * scale)
}

// Foam sways by up to 7 units, so this looks that far to each side.
fn has_foam(tab: BrowserTab, x: Int, y: Int) -> Bool {
  [-7, 0, 7].any(offset => color_at(tab, x + offset, y).a > 90)
}

// The L's specks span 396 by 398. It's enlarged by a tenth, so it runs down x = 142 and along y
// = 473.
fn feed_an_l(tab: BrowserTab, x: Int = 200) {
  feed_stroke(tab, [(x, 200), (x, 600), (x + 400, 600)])
}

test "the foam rises into the drawing's shape, the right way round" {
  tab = arrive()
  feed_an_l(tab)
  expect not has_foam(tab, 142, 100)
  wait(5s)
  expect has_foam(tab, 142, 100) and has_foam(tab, 142, 400) and has_foam(tab, 550, 473)
  expect not has_foam(tab, 580, 200) and not has_foam(tab, 360, 35) and not has_foam(tab, 360, 250)
}

test "the last copy falls when the next is fed" {
  tab = arrive()
  feed_an_l(tab)
  wait(5s)
  feed_stroke(tab, [(100, 500), (700, 500)])
  wait(5s)
  expect has_foam(tab, 360, 418) and not has_foam(tab, 142, 100)
}

test "the last copy falls, and doesn't just vanish, when another bowl is opened" {
  set_time_limit(120s)

  // F is an L, so this bowl would copy the L differently, if that were still on show as it opened.
  tab = arrive_at(bowl_of(letters("F"), memories: [memory_of([[at(100, 500), at(700, 500)]])]))
  tab.click("Your bowl")
  feed_an_l(tab)
  wait(5s)
  tab.set_frame_rate(20)
  tab.click("Letters")
  wait(100ms)
  expect has_foam(tab, 142, 100)
  wait(2s)
  expect not has_foam(tab, 142, 100)
}

test "a learned shape's foam has its own color" {
  tab = arrive()
  for x in [200, 250, 300] {
    feed_an_l(tab, x: x)
    wait(5s)

    // A reed is pale blue, and the first shape that's learned is amber.
    foam = color_at(tab, 142, 300)
    expect foam.a > 90 and (foam.r > foam.b) == (x == 300)
  }
}

test "a shape's foam keeps its color when an earlier shape is let go, and goes when it's let go" {
  set_time_limit(120s)
  tab = arrive_at(bowl_of(letters("A B F")))
  tab.set_reduced_motion(true)
  feed_an_l(tab)

  // F is an L, and is green. It moves to the place of the pink shape, and then of the amber one.
  for name in ["A", "B", "F"] {
    choose_for(tab, name, "Let it go")
    tab.hover(css("h1"))
    wait(1s)
    foam = color_at(tab, 142, 300)
    expect foam.a > 90 and (foam.g > foam.r and foam.g > foam.b) == (name != "F")
  }
}

test "the foam is made of the open bowl's shapes, and changes when another is opened" {
  set_time_limit(120s)
  tab = arrive()
  tab.set_reduced_motion(true)
  for x in [200, 250, 300] { feed_an_l(tab, x: x) }

  pick_from_menu(tab, "Fill a new bowl")
  tab.click("Feed it again")

  // Both bowls now copy the same L, but only the first has the amber shape for it.
  for bowl in ["New bowl", "Your bowl", "New bowl"] {
    tab.click(bowl)
    wait(1s)
    foam = color_at(tab, 142, 300)
    expect foam.a > 90 and (foam.r > foam.b) == (bowl == "Your bowl")
  }
}

// The U is shrunk to be 450 tall, so its arms run down x = 300 and x = 420.
test "a learned U's foam has no lid" {
  tab = arrive()
  for x in [300, 350, 400] {
    feed_stroke(tab, [(x, 200), (x, 800), (x + 160, 800), (x + 160, 200)])
  }

  wait(5s)
  expect has_foam(tab, 300, 100) and has_foam(tab, 420, 100)
  for y in 20..400 by 5 { expect not has_foam(tab, 360, y) }
}

test "with reduced motion, a copy appears whole" {
  tab = arrive()
  tab.set_reduced_motion(true)
  feed_an_l(tab)
  wait(500ms)
  expect has_foam(tab, 142, 100) and has_foam(tab, 550, 473)
}

test "pointing at a shape picks out its pieces in the foam" {
  tab = arrive()
  draw(tab, [(200, 200), (200, 600), (600, 600)])
  draw(tab, [(400, 400)])
  tab.click("Feed the sea")
  wait(5s)
  tab.hover("Reed")
  wait(1s)
  expect has_foam(tab, 142, 100)
  tab.hover("Bubble")
  wait(1s)
  expect not has_foam(tab, 142, 100)
}

test "tabbing to a shape picks out its pieces too, until the focus moves on" {
  tab = arrive()
  tab.set_reduced_motion(true)
  draw(tab, [(200, 200), (200, 600), (600, 600)])
  draw(tab, [(400, 400)])
  tab.click("Feed the sea")
  tab.press_in("Swell", "tab")
  wait(1s)
  expect tab.is_focused("Bubble") and not has_foam(tab, 142, 100)
  tab.focus("Drawings")
  wait(1s)
  expect has_foam(tab, 142, 100)
}

test "the keyboard picks out just what the pointer does, and a click leaves nothing picked out" {
  set_time_limit(120s)
  tab = arrive()
  tab.set_reduced_motion(true)
  tab.click("Raised on teapots")
  whole = foam_down_the_middle(tab)
  tab.focus("Shapes")
  for name in names(tab) {
    tab.hover(name)
    pointed_at = foam_down_the_middle(tab)
    tab.hover(css("h1"))
    while not tab.is_focused(name) { tab.press("tab") }
    expect foam_down_the_middle(tab) == pointed_at
    tab.focus("Shapes")
  }

  tab.click("Reed")
  tab.click("Close")
  tab.hover(css("h1"))
  expect foam_down_the_middle(tab) == whole
}

// How opaque the picture is at some points down its middle, once the next frame is painted.
fn foam_down_the_middle(tab: BrowserTab) -> List<Int> {
  wait(1s)
  List.filled_by(22, i => color_at(tab, 380, 30 + i * 15).a)
}
