import test_tabs { css, open_blank_tab }
import ./rules/letters { bowl_of, letters }
import ./visitor { arrive, arrive_at, feed_tracings, headline, pick_from_menu }

with test_tabs

test "clicking about at random breaks nothing" {
  set_time_limit(180s)
  tab = arrive()
  tab.run_random_steps(80)
}

test "nor does it in a full bowl with a full deep" {
  set_time_limit(180s)
  tab = arrive_at(bowl_of(letters("A B C D E F G H I"), deep: letters("R S T U V W X Y Z")))
  tab.click("A")
  tab.run_random_steps(20)
  tab.reload()
  tab.click("The deep")
  tab.run_random_steps(20)
}

test "the page fits a phone, and a feeding brings the bowl into sight" {
  tab = arrive()
  tab.resize(360, 640)
  for _ in 0..3 { pick_from_menu(tab, "Fill a new bowl") }
  feed_tracings(tab, "cat", 1)
  expect not tab.overflows_horizontally(css("html"))
  expect -1.0 <= tab.bounding_box(css("#bowl")).y < 380.0
}

test "a first visit works even if nothing can be saved" {
  tab = open_blank_tab()
  tab.set_storage_full(true)
  tab.visit("/")
  feed_tracings(tab, "fish", 1)
  expect headline(tab).starts_with("A copy in")
}
