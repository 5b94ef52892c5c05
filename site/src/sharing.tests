// What a tab shows when another changes the same bowl.
import json
import test_tabs { BrowserTab, css }
import ./rules/bowl { Bowl }
import ./rules/samples { noon, raised_on, traced }
import ./visitor { arrive, names }

with test_tabs

// The page hears of this as it would of another tab's work.
fn save_elsewhere(tab: BrowserTab, bowl: Bowl) {
  tab.store_file("bowls/shared", json.encode(bowl).bytes)
}

test "a name that's typed for a shape never goes to the one that takes its place" {
  set_time_limit(120s)
  var bowl = raised_on([:teapot, :fish, :snail], 6)
  for seed in [200, 300] { _ = bowl.feed(traced(:boat, seed), noon) }
  tab = arrive()
  save_elsewhere(tab, bowl)
  tab.click(bowl.name)

  growth = bowl.feed(traced(:boat, 400), noon) else panic("the third boat teaches a shape")
  tab.click(growth.forgotten else panic("the vocabulary is full"))
  tab.type("Your name for it", "Mine")
  save_elsewhere(tab, bowl)
  tab.press("enter")
  expect names(tab) == bowl.vocabulary().map(shape => shape.name)
}
