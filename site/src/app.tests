import test_tabs { css, open_blank_tab }
import ./visitor { arrive, feed_tracings, headline, pick_from_menu }

with test_tabs

test "clicking about at random breaks nothing" {
  set_time_limit(180s)
  tab = arrive()
  tab.run_random_steps(80)
}

test "the page fits a phone, and a feeding brings the bowl into sight" {
  tab = arrive()
  tab.resize(360, 640)
  for _ in 0..3 { pick_from_menu(tab, "Fill a new bowl") }
  feed_tracings(tab, "cat", 1)
  expect not tab.overflows_horizontally(css("html"))
  expect -1.0 <= tab.bounding_box(css("#bowl")).y < 380.0
}

test "a first visit works even if nothing can be saved" {
  tab = open_blank_tab()
  tab.set_storage_full(true)
  tab.visit("/")
  feed_tracings(tab, "fish", 1)
  expect headline(tab).starts_with("A copy in")
}
