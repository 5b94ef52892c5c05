import test_tabs { BrowserTab, css }
import ./rules/lessons { Learned }
import ./rules/letters { bowl_of, letters }
import ./visitor {
  arrive, arrive_at, bowls, feed_tracings, marks, names, news, open_bowl, pick_from_menu,
  rename_bowl,
}

with test_tabs

test "a bowl that's given another's name gets a number, so the two can be told apart" {
  tab = arrive()
  rename_bowl(tab, "Raised on teapots")
  expect bowls(tab) == ["Raised on teapots", "Raised on teapots 2"]
  tab.click("Pour two together")
  expect tab.texts(css("[aria-label='First bowl'] option")) == bowls(tab)
}

test "a poured bowl that's given a parent's name gets a number" {
  tab = arrive()
  tab.click("Pour two together")
  tab.type("Name the third bowl", "Your bowl")
  tab.click("Pour")
  expect bowls(tab).sorted() == ["Raised on teapots", "Your bowl", "Your bowl 2"]
}

test "a bowl's name is trimmed, and a blank one isn't used" {
  set_time_limit(120s)
  tab = arrive()
  rename_bowl(tab, "   ")
  expect open_bowl(tab) == "Your bowl"
  rename_bowl(tab, "  Puddle ")
  expect open_bowl(tab) == "Puddle"

  tab.click("Pour two together")
  tab.type("Name the third bowl", "   ")
  tab.click("Pour")
  expect open_bowl(tab) == "Mixed waters"
  expect tab.is_visible("Poured from “Puddle” and “Raised on teapots”.")
}

test "a shape that's given another's name gets a number, and only one however often it's asked" {
  tab = arrive()
  feed_tracings(tab, "snail", 3)
  tab.click("See where it came from")
  for _ in 0..2 {
    tab.type("Your name for it", "Reed")
    tab.press("enter")
    expect names(tab) == ["Reed", "Swell", "Bubble", "Reed 2"]
    expect tab.value("Your name for it") == "Reed 2"
  }
}

test "a phone has room for the widest name, wherever a bowl's or a shape's is shown" {
  set_time_limit(120s)
  widest = "W".repeat(40)
  tab = arrive()
  tab.resize(360, 640)
  rename_bowl(tab, widest)
  feed_tracings(tab, "snail", 3)
  tab.click("See where it came from")
  tab.type("Your name for it", widest)
  tab.press("enter")
  expect fits(tab)
  tab.click("Close")
  expect fits(tab)
  tab.click("Pour two together")
  tab.type("Name the third bowl", widest)
  expect fits(tab)
  tab.click("Pour")
  expect fits(tab)
  pick_from_menu(tab, "Empty this bowl")
  expect fits(tab)
}

test "a phone has room for the marks, the deep and their dialogs, with the widest names" {
  set_time_limit(120s)
  wide = letters("A B C D E F G H I R S T U V W X Y Z")
    .map(shape => { Learned { ..shape, name: shape.name + "W".repeat(39) } })

  tab = arrive_at(bowl_of(wide[..9], deep: wide[9..]))
  tab.resize(360, 640)
  tab.click(wide[0].name)
  tab.click("Let it go")
  expect fits(tab)
  tab.click("Cancel")
  tab.click("Keep it safe")
  expect fits(tab)
  tab.click("Close")
  expect marks(tab).size == 2 and fits(tab)
  tab.click("The deep")
  tab.click(wide[17].name)
  expect fits(tab)
  tab.click("Bring it back")
  expect news(tab).ends_with("has sunk in its place.") and fits(tab)
}

fn fits(tab: BrowserTab) -> Bool { not tab.overflows_horizontally(css("html, dialog")) }
