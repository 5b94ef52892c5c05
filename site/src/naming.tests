import test_tabs { css }
import ./visitor { arrive, bowls, feed_tracings, names, open_bowl, rename_bowl }

with test_tabs

test "a bowl that's given another's name gets a number, so the two can be told apart" {
  tab = arrive()
  rename_bowl(tab, "Raised on teapots")
  expect bowls(tab) == ["Raised on teapots", "Raised on teapots 2"]
  tab.click("Pour two together")
  expect tab.texts(css("[aria-label='First bowl'] option")) == bowls(tab)
}

test "a poured bowl that's given a parent's name gets a number" {
  tab = arrive()
  tab.click("Pour two together")
  tab.type("Name the third bowl", "Your bowl")
  tab.click("Pour")
  expect bowls(tab).sorted() == ["Raised on teapots", "Your bowl", "Your bowl 2"]
}

test "a bowl's name is trimmed, and a blank one isn't used" {
  set_time_limit(120s)
  tab = arrive()
  rename_bowl(tab, "   ")
  expect open_bowl(tab) == "Your bowl"
  rename_bowl(tab, "  Puddle ")
  expect open_bowl(tab) == "Puddle"

  tab.click("Pour two together")
  tab.type("Name the third bowl", "   ")
  tab.click("Pour")
  expect open_bowl(tab) == "Mixed waters"
  expect tab.is_visible("Poured from “Puddle” and “Raised on teapots”.")
}

test "a shape that's given another's name gets a number, and only one however often it's asked" {
  tab = arrive()
  feed_tracings(tab, "snail", 3)
  tab.click("See where it came from")
  for _ in 0..2 {
    tab.type("Your name for it", "Reed")
    tab.press("enter")
    expect names(tab) == ["Reed", "Swell", "Bubble", "Reed 2"]
    expect tab.value("Your name for it") == "Reed 2"
  }
}
