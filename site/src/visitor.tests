// What the page tests' visitor does.
import json
import test_tabs { BrowserTab, css, open_tab, wait }
import ./rules/bowl { Bowl }
import ./rules/letters { stroke_of }
import ./rules/vector { Vector }

pub fn arrive() -> BrowserTab {
  tab = open_tab("/")
  tab.set_frame_rate(2)
  tab
}

// The page hears of this as it would of another tab's work.
pub fn save_elsewhere(tab: BrowserTab, bowl: Bowl) {
  tab.store_file("bowls/shared", json.encode(bowl).bytes)
}

pub fn arrive_at(bowl: Bowl) -> BrowserTab {
  tab = arrive()
  save_elsewhere(tab, bowl)
  tab.click(bowl.name)
  tab
}

// Hides the tab for this long, comes back to it, and pauses before doing anything else.
pub fn leave_for(tab: BrowserTab, time: Duration, pause: Duration = 2s) {
  tab.hide()
  wait(time)
  tab.show()
  wait(pause)
}

pub const sheet: Text = css("#sheet")

// Drags the pen through these points of the sheet, which is 1000 wide.
pub fn draw(tab: BrowserTab, points: [(Int, Int)]) {
  for i, (x, y) in points {
    tab.point_at(sheet, F64(x), F64(y))
    if i == 0 { tab.pointer_down() }
  }

  tab.pointer_up()
}

pub fn feed_stroke(tab: BrowserTab, points: [(Int, Int)]) {
  draw(tab, points)
  tab.click("Feed the sea")
}

pub fn feed_letter(tab: BrowserTab, letter: Str) {
  feed_stroke(tab, stroke_of(letter).map(at => (at.x.to_int_clamped(), at.y.to_int_clamped())))
}

pub fn feed_tracings(tab: BrowserTab, stencil: Str, count: Int) {
  for _ in 0..count {
    tab.click("Trace a {stencil}")
    tab.click("Feed the sea")
  }
}

pub fn headline(tab: BrowserTab) -> Text { tab.texts(css(".headline")).join("") }
pub fn news(tab: BrowserTab) -> Text { tab.texts(css(".news")).join("") }
pub fn names(tab: BrowserTab) -> List<Text> { tab.texts(css(".places .name")) }
pub fn bowls(tab: BrowserTab) -> List<Text> { tab.texts(css(".bowls button")) }
pub fn open_bowl(tab: BrowserTab) -> Text { tab.texts(css(".bowls [aria-pressed=true]")).join("") }

// How often each piece that's stirring has been seen, as in "seen 2 of 3". That leaves their leaf
// of the notes open.
pub fn sightings(tab: BrowserTab) -> List<Text> {
  tab.click("Shapes")
  tab.texts(css(".notions li"))
}

// The cards that have a mark, as in "A: kept".
pub fn marks(tab: BrowserTab) -> List<Text> {
  words = tab.texts(css(".places .mark"))
  marked = tab.texts(css(".places button:has(.mark) .name"))
  List.filled_by(marked.size, i => "{marked[i]}: {words[i]}")
}

// The names in the deep, which leaves that leaf of the notes open.
pub fn sunken(tab: BrowserTab) -> Text {
  tab.click("The deep")
  tab.texts(css(".sunken .name")).join(" ")
}

// The color of a shape's card.
pub fn color_of(tab: BrowserTab, shape: Str) -> Text {
  tab.attribute(css(".places [aria-label='{shape}'] g"), "style") else panic("no color")
}

pub fn love_for(tab: BrowserTab, shape: Str) -> Text {
  tab.attribute(css("[aria-label='Love for {shape}']"), "value") else panic("no love")
}

// Presses a button in a shape's dialog, and closes that if it's still open.
pub fn choose_for(tab: BrowserTab, shape: Str, button: Str) {
  tab.click(shape)
  tab.click(button)
  if tab.is_visible("Close") { tab.click("Close") }
}

// How far apart a line's two ends are, in its picture's units. A shape by itself is 2 across.
pub fn gap_in(tab: BrowserTab, polyline: Str) -> F64 {
  points = (tab.attribute(css(polyline), "points") else "").words().list().map(read_point)
  points[0].distance_to(points[points.size - 1])
}

fn read_point(word: Str) -> Vector {
  [x, y] = word.split(',').list().filter_map(part => part.to_float()) else panic("not a point")
  Vector { x, y }
}

// Each remembered drawing, newest first, by its first stroke. That leaves their leaf open.
pub fn drawings(tab: BrowserTab) -> List<Text> {
  tab.click("Drawings")
  List.filled_by(tab.count(css(".drawings li")), i => {
    stroke = css(".drawings li:nth-child({i + 1}) polyline:first-child")
    tab.attribute(stroke, "points") else panic("no stroke")
  })
}

pub const rubbed_out = "The drawing that you picked has been rubbed out."

pub fn ask_to_rub_out(tab: BrowserTab, number: Int) {
  tab.click("Drawings")
  tab.click("Copy drawing {number} again")
  tab.click("Rub it out")
}

pub fn rub_out(tab: BrowserTab, number: Int) {
  ask_to_rub_out(tab, number)
  tab.click("Yes, rub it out")
}

pub fn pick_from_menu(tab: BrowserTab, item: Str) {
  tab.click("More about bowls")
  tab.click(item)
}

pub fn rename_bowl(tab: BrowserTab, name: Str) {
  pick_from_menu(tab, "Rename this bowl")
  tab.type("This bowl's name", name)
  tab.press("enter")
}

pub fn empty(tab: BrowserTab, bowl: Str) {
  tab.click(bowl)
  pick_from_menu(tab, "Empty this bowl")
  tab.click("Empty it")
}

pub fn bottle_open_bowl(tab: BrowserTab) -> Text {
  pick_from_menu(tab, "Swap bowls with a friend")
  tab.click("Bottle this bowl")
  tab.click("Close")
  (tab.downloads().last() else panic("nothing was bottled")).text()
}

// The words that a select is showing.
pub fn named_in(tab: BrowserTab, select: Str) -> Text {
  tab.texts(css("[aria-label='{select}'] option[value='{tab.value(select)}']")).join("")
}
