// A double click or tap does what one would.
import test_tabs { BrowserTab, css, wait }
import ./rules/letters { bowl_of, letters }
import ./visitor {
  arrive, arrive_at, ask_to_rub_out, bowls, draw, drawings, feed_tracings, headline, love_for,
  marks, names, news, sheet, sunken,
}

with test_tabs

const feed: Text = css(".desk-buttons .primary")

// A explains none of a line, so its love counts the feedings.
fn feedings(tab: BrowserTab) -> Int? {
  ["500", "437", "382", "334"].find_where(love => love == love_for(tab, "A"))
}

fn arrive_with_a_line() -> BrowserTab {
  tab = arrive_at(bowl_of(letters("A B"), deep: letters("Y Z")))
  tab.set_reduced_motion(true)
  draw(tab, [(100, 200), (800, 200)])
  tab
}

test "a double click feeds a cat once, and it can be fed again two seconds later" {
  tab = arrive()
  tab.click("Trace a cat")
  tab.double_click("Feed the sea")
  expect headline(tab).starts_with("A copy in") and news(tab) == ""
  wait(2s)
  tab.click("Feed it again")
  expect news(tab).starts_with("It has met this very drawing before")
}

test "a double click on the third snail teaches one shape, which the news names" {
  tab = arrive()
  feed_tracings(tab, "snail", 2)
  tab.click("Trace a snail")
  tab.double_click("Feed the sea")
  expect names(tab).size == 4
  expect news(tab).starts_with("It has learned a new shape, {names(tab)[3]}.")
}

type Way = double_click | two_clicks | two_taps | two_keys

fn press_twice(tab: BrowserTab, way: Way) {
  if way == :double_click { return tab.double_click(feed) }
  for _ in 0..2 {
    match way {
      :two_taps => tab.tap(feed)
      :two_keys => tab.press_in(feed, "enter")
      else => tab.click(feed)
    }

    wait(400ms)
  }
}

test "two quick presses of any kind feed once, and then feed it again once" {
  set_time_limit(120s)
  tab = arrive_with_a_line()
  way = each(Way.all)
  for count in [1, 2] {
    press_twice(tab, way)
    expect feedings(tab) == count
    wait(1s)
  }
}

test "another drawing, or another bowl, is fed however soon" {
  set_time_limit(120s)
  tab = arrive_with_a_line()
  tab.click(feed)
  draw(tab, [(100, 400), (800, 400)])
  tab.click(feed)
  expect feedings(tab) == 2
  tab.click("Your bowl")
  tab.click(feed)
  expect drawings(tab).size == 1
}

test "a second tap draws nothing, though the first has scrolled the sheet under the finger" {
  set_time_limit(120s)
  tab = arrive_with_a_line()
  tab.resize(667, 375)
  tab.scroll_by(css(".masthead"), 0.0, 190.0)
  button = tab.bounding_box(feed)
  tab.tap(feed)
  paper = tab.bounding_box(sheet)
  x = (button.x + button.width / 2.0 - paper.x) / paper.width * 1000.0
  y = (button.y + button.height / 2.0 - paper.y) / paper.height * 1000.0
  expect 0.0 < y < 1000.0
  for label in ["Feed it again", "Feed the sea"] {
    tab.finger_down(sheet, x, y)
    tab.finger_up()
    expect tab.texts(feed) == [label]
    wait(1s)
  }
}

type Button = keep | stop_keeping | let_go | bring_back | rub_out | pour | fill

test "a double click on any other button that changes a bowl does so once" {
  set_time_limit(120s)
  tab = arrive_with_a_line()
  match each(Button.all) {
    :keep => {
      tab.click("A")
      tab.double_click("Keep it safe")
      expect marks(tab) == ["A: kept"]
    }
    :stop_keeping => {
      tab.click("A")
      tab.click("Keep it safe")
      wait(1s)
      tab.double_click("Stop keeping it")
      expect marks(tab) == []
    }
    :let_go => {
      tab.click("A")
      tab.double_click("Let it go")
      expect names(tab)[3..] == ["B"]
    }
    :bring_back => {
      tab.click("The deep")
      tab.click("Y")
      tab.double_click("Bring it back")
      expect sunken(tab) == "Z"
    }
    :rub_out => {
      tab.click(feed)
      tab.click("Trace a cat")
      tab.click(feed)
      ask_to_rub_out(tab, 1)
      tab.double_click("Yes, rub it out")
      expect drawings(tab).size == 1
    }
    :pour => {
      tab.click("Pour two together")
      tab.double_click("Pour")
      expect bowls(tab).size == 4
    }
    :fill => {
      tab.click("More about bowls")
      tab.double_click("Fill a new bowl")
      expect bowls(tab).size == 4
    }
  }
}
