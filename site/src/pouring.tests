import test_tabs { css, wait }
import ./visitor { arrive, bowls, feed_tracings, names, news, open_bowl, pick_from_menu }

with test_tabs

test "a third bowl knows the shapes of both, traces them to their bowls, and takes nothing away" {
  set_time_limit(120s)
  tab = arrive()
  tab.click("Raised on teapots")
  tea = names(tab)
  tab.click("Your bowl")
  feed_tracings(tab, "snail", 4)
  snails = names(tab)

  tab.click("Pour two together")
  counts: List<Text> = ["2 learned shapes", "3 learned shapes", "5 learned shapes"]
  expect tab.texts(css(".contents small")) == counts
  tab.type("Name the third bowl", "Snail tea")
  tab.click("Pour")
  expect open_bowl(tab) == "Snail tea" and news(tab) == "The two seas have mingled in a third bowl."
  expect names(tab).sorted() == (tea + snails[3..].list()).sorted()
  expect tab.is_visible("Poured from “Your bowl” and “Raised on teapots”.")

  tab.click(tea[3])
  expect tab.texts(css(".fed-to")) == List<Text>.filled(3, "Fed to “Raised on teapots”")
  tab.click("Close")
  tab.click("Your bowl")
  expect names(tab) == snails and news(tab) == ""
}

test "a bowl can't be poured into itself, and Cancel pours nothing" {
  tab = arrive()
  tab.click("Pour two together")
  tab.type("Second bowl", "Your bowl")
  expect tab.is_disabled("Pour") and tab.is_visible("Choose two different bowls.")
  tab.press_in("Name the third bowl", "enter")
  tab.click("Cancel")
  expect bowls(tab).size == 2
}

test "bowls that aren't given names get different ones" {
  tab = arrive()
  for _ in 0..2 {
    wait(1s)
    tab.click("Pour two together")
    tab.click("Pour")
  }

  expect bowls(tab)[2..] == ["Mixed waters", "Mixed waters 2"]
}

test "a bowl that another tab has emptied can't be poured" {
  (first, second) = (arrive(), arrive())
  first.click("Pour two together")
  second.click("Raised on teapots")
  pick_from_menu(second, "Empty this bowl")
  second.click("Empty it")
  expect first.is_disabled("Pour")
}
