// Filling, opening and emptying bowls, and what's on the shelf after a reload.
import test_tabs { css, role, wait }
import ./visitor {
  arrive, bowls, empty, feed_tracings, headline, names, open_bowl, pick_from_menu, rename_bowl,
}

with test_tabs

test "a first visit finds a young bowl, and one that has given a visitor a handle" {
  tab = arrive()
  expect bowls(tab) == ["Raised on teapots", "Your bowl"] and open_bowl(tab) == "Your bowl"
  tab.click("Raised on teapots")
  pot = names(tab)[3]
  expect tab.count(css(".places li:nth-child(4) polyline")) == 2
  expect tab.texts(css(".ingredients li"))[0].starts_with(pot)
}

test "each bowl learns by itself, and copies with only its own shapes" {
  tab = arrive()
  feed_tracings(tab, "snail", 4)
  expect names(tab).size == 5
  pick_from_menu(tab, "Fill a new bowl")
  tab.click("Feed it again")
  expect names(tab) == ["Reed", "Swell", "Bubble"]
  used = tab.texts(css(".ingredients li")).map(line => copy line.cut(' ').0)
  expect used.sorted() == ["Bubble", "Reed", "Swell"]
}

test "new bowls get different names, and the last one visited is open after a reload" {
  tab = arrive()
  for _ in 0..2 {
    wait(1s)
    pick_from_menu(tab, "Fill a new bowl")
  }

  wait(1s)
  tab.click("New bowl")
  rename_bowl(tab, "Puddle")
  expect tab.count(css("dialog")) == 0
  tab.reload()
  expect bowls(tab) == ["Raised on teapots", "Your bowl", "Puddle", "New bowl 2"]
  expect open_bowl(tab) == "Puddle"
}

test "emptying a bowl asks first, and the last bowl can't be emptied" {
  tab = arrive()
  pick_from_menu(tab, "Empty this bowl")
  tab.press("escape")
  expect bowls(tab).size == 2
  empty(tab, "Your bowl")
  expect bowls(tab) == ["Raised on teapots"] and headline(tab).starts_with("A copy in")
  tab.click("More about bowls")
  expect tab.is_disabled("Empty this bowl")
}

test "a saved bowl that can't be read is reported, and the others still open" {
  tab = arrive()
  tab.store_file("bowls/broken", `{"name":`.bytes)
  tab.reload()
  expect tab.has_text(role(:alert), "1 saved bowl couldn't be read") and bowls(tab).size == 2
}

test "damaged bowls are counted and left as they are, while the good ones are fed and saved" {
  set_time_limit(120s)
  tab = arrive()
  warning = "2 saved bowls couldn't be read. Nothing has been erased."
  damaged = [("bowls/words", "nonsense"), ("bowls/list", "[]")]
  for (path, text) in damaged { tab.store_file(path, text.bytes) }
  tab.reload()
  expect tab.is_visible(warning)

  feed_tracings(tab, "cat", 1)
  tab.reload()
  expect tab.is_visible(warning) and headline(tab).starts_with("A copy in")
  expect bowls(tab) == ["Raised on teapots", "Your bowl"]
  for (path, text) in damaged { expect tab.stored_file(path)?.text() == text }
}
