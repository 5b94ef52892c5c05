// What a tab shows when another changes the same bowl.
import json
import test_tabs { css }
import ./rules/bowl { Bowl }
import ./rules/samples { at, fed_on, hook, noon, raised_on, three_times, traced }
import ./visitor { arrive, draw, names, save_elsewhere }

with test_tabs

test "a name that's typed for a shape never goes to the one that takes its place" {
  set_time_limit(120s)
  var bowl = raised_on([:teapot, :fish, :snail], 6)
  for seed in [200, 300] { _ = bowl.feed(traced(:boat, seed), noon) }
  tab = arrive()
  save_elsewhere(tab, bowl)
  tab.click(bowl.name)

  growth = bowl.feed(traced(:boat, 400), noon) else panic("the third boat teaches a shape")
  tab.click(growth.forgotten else panic("the vocabulary is full"))
  tab.type("Your name for it", "Mine")
  save_elsewhere(tab, bowl)
  tab.press("enter")
  expect names(tab) == bowl.vocabulary().map(shape => shape.name)
}

// The ways that the page singles out one shape.
table Mention | selector: Str {
  news        | ".news"
  glow        | ".fresh"
  origins     | "dialog"
}

test "whatever the page says of a shape lasts as long as that shape does, and no longer" {
  set_time_limit(120s)
  tab = arrive()
  save_elsewhere(tab, fed_on(three_times([at(200, 200), at(200, 500), at(500, 500)])[..2]))
  tab.click("Doodles")
  draw(tab, [(400, 200), (400, 500), (700, 500)])
  tab.click("Feed the sea")
  tab.click("See where it came from")

  var bowl = json.decode<Bowl>((tab.stored_file("bowls/shared") else panic("it's saved")).text())
  _ = bowl.feed(traced(:visitor, 1), noon)
  bowl.rename_shape(3, "Elbow")
  save_elsewhere(tab, bowl)
  expect Mention.all.filter(each => not tab.has_text(css(each.selector), "Elbow")) == []

  save_elsewhere(tab, fed_on(three_times(hook(300, 700, 120))))
  expect names(tab).size == 4 and names(tab)[3] != "Elbow"
  expect Mention.all.filter(each => tab.count(css(each.selector)) > 0) == []
}
