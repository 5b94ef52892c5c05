import test_tabs { BrowserTab, css }
import ./visitor { arrive, bowls, feed_tracings, names, pick_from_menu }

with test_tabs

fn rename_bowl(tab: BrowserTab, name: Str) {
  pick_from_menu(tab, "Rename this bowl")
  tab.type("This bowl's name", name)
  tab.press("enter")
}

test "a bowl that's given another's name gets a number, so the two can be told apart" {
  tab = arrive()
  rename_bowl(tab, "Raised on teapots")
  expect bowls(tab) == ["Raised on teapots", "Raised on teapots 2"]
  tab.click("Pour two together")
  expect tab.texts(css("[aria-label='First bowl'] option")) == bowls(tab)
}

test "a poured bowl that's given a parent's name gets a number" {
  tab = arrive()
  tab.click("Pour two together")
  tab.type("Name the third bowl", "Your bowl")
  tab.click("Pour")
  expect bowls(tab).sorted() == ["Raised on teapots", "Your bowl", "Your bowl 2"]
}

test "a shape that's given another's name gets a number, and only one however often it's asked" {
  tab = arrive()
  feed_tracings(tab, "snail", 3)
  tab.click("See where it came from")
  for _ in 0..2 {
    tab.type("Your name for it", "Reed")
    tab.press("enter")
    expect names(tab) == ["Reed", "Swell", "Bubble", "Reed 2"]
    expect tab.value("Your name for it") == "Reed 2"
  }
}

test "a phone has room for the widest name, wherever a bowl's or a shape's is shown" {
  set_time_limit(120s)
  widest = "W".repeat(40)
  tab = arrive()
  tab.resize(360, 640)
  rename_bowl(tab, widest)
  feed_tracings(tab, "snail", 3)
  tab.click("See where it came from")
  tab.type("Your name for it", widest)
  tab.press("enter")
  expect fits(tab)
  tab.click("Close")
  expect fits(tab)
  tab.click("Pour two together")
  tab.type("Name the third bowl", widest)
  expect fits(tab)
  tab.click("Pour")
  expect fits(tab)
  pick_from_menu(tab, "Empty this bowl")
  expect fits(tab)
}

fn fits(tab: BrowserTab) -> Bool { not tab.overflows_horizontally(css("html, dialog")) }
