// What a tab shows and does when another changes the same bowl, or the shelf.
import json
import test_tabs { css, role, wait }
import ./rules/bowl { Bowl }
import ./rules/letters { bowl_of, bring_back, keep, let_go, letters, slot_of }
import ./rules/samples { at, drawing_of, fed_on, hook, noon, raised_on, three_times, traced }
import ./visitor {
  arrive, arrive_at, ask_to_rub_out, bowls, choose_for, drawings, empty, feed_stroke, feed_tracings,
  marks, named_in, names, news, open_bowl, pick_from_menu, rename_bowl, rub_out, save_elsewhere,
  sunken,
}

with test_tabs

test "two tabs feed one sea" {
  (first, second) = (arrive(), arrive())
  feed_tracings(first, "snail", 1)
  feed_tracings(second, "snail", 1)
  feed_tracings(first, "snail", 1)
  expect bowls(second).size == 2 and names(first).size == 4 and names(second) == names(first)
}

test "a tab moves on when another empties the bowl whose shape it's examining" {
  (first, second) = (arrive(), arrive())
  first.click("Raised on teapots")
  first.click(names(first)[3])
  empty(second, "Raised on teapots")
  expect open_bowl(first) == "Your bowl" and first.count(css("dialog")) == 0
}

test "a name that's typed for a shape never goes to the one that takes its place" {
  set_time_limit(120s)
  var bowl = raised_on([:teapot, :fish, :snail], 6)
  for seed in [200, 300] { _ = bowl.feed(traced(:boat, seed), noon) }
  tab = arrive()
  save_elsewhere(tab, bowl)
  tab.click(bowl.name)

  growth = bowl.feed(traced(:boat, 400), noon) else panic("the third boat teaches a shape")
  tab.click(growth.forgotten else panic("the vocabulary is full"))
  tab.type("Your name for it", "Mine")
  save_elsewhere(tab, bowl)
  tab.press("enter")
  expect names(tab) == bowl.vocabulary().map(shape => shape.name)
}

// The ways that the page singles out one shape.
table Mention | selector: Str {
  news        | ".news"
  glow        | ".fresh"
  origins     | "dialog"
}

test "whatever the page says of a shape lasts as long as that shape does, and no longer" {
  set_time_limit(120s)
  tab = arrive()
  save_elsewhere(tab, fed_on(three_times([at(200, 200), at(200, 500), at(500, 500)])[..2]))
  tab.click("Doodles")
  feed_stroke(tab, [(400, 200), (400, 500), (700, 500)])
  tab.click("See where it came from")

  var bowl = json.decode<Bowl>((tab.stored_file("bowls/shared") else panic("it's saved")).text())
  _ = bowl.feed(traced(:visitor, 1), noon)
  bowl.rename_shape(3, "Elbow")
  save_elsewhere(tab, bowl)
  expect Mention.all.filter(each => not tab.has_text(css(each.selector), "Elbow")) == []

  save_elsewhere(tab, fed_on(three_times(hook(300, 700, 120))))
  expect names(tab).size == 4 and names(tab)[3] != "Elbow"
  expect Mention.all.filter(each => tab.count(css(each.selector)) > 0) == []
}

test "a dialog stays with its shape when another tab moves that up a place" {
  var bowl = bowl_of(letters("A B C"))
  tab = arrive_at(bowl)
  tab.click("B")
  let_go(edit bowl, "A")
  save_elsewhere(tab, bowl)
  tab.click("Keep it safe")
  expect marks(tab) == ["B: kept"]
  tab.click("Stop keeping it")
  tab.click("Let it go")
  expect names(tab)[3..] == ["C"] and sunken(tab) == "B A"
}

type Meddling = lets_it_go | keeps_it | lets_another_go

test "a yes loses only the shape that was named, whatever another tab has done meanwhile" {
  set_time_limit(120s)
  var bowl = bowl_of(letters("A B C"), deep: letters("R S T U V W X Y Z"))
  tab = arrive_at(bowl)
  tab.click("B")
  tab.click("Let it go")
  expect tab.is_visible("Lose “Z” for good?")

  match each(Meddling.all) {
    :lets_it_go => {
      bowl.let_go(slot_of(bowl, "B"), bowl.deep[8])
      save_elsewhere(tab, bowl)
      expect tab.count(css("dialog")) == 0
      expect names(tab)[3..] == ["A", "C"] and sunken(tab) == "B R S T U V W X Y"
    }
    :keeps_it => {
      keep(edit bowl, "B")
      save_elsewhere(tab, bowl)
      tab.click("Lose it")
      expect tab.has_text(role(:alert), "It can't be let go while it's kept safe.")
      tab.click("Close")
      expect names(tab).size == 6 and sunken(tab) == "R S T U V W X Y Z"
    }
    :lets_another_go => {
      bowl.let_go(slot_of(bowl, "A"), bowl.deep[8])
      save_elsewhere(tab, bowl)
      tab.click("Lose it")
      expect tab.is_visible("Lose “Y” for good?") and names(tab)[3..] == ["B", "C"]
      tab.click("Lose it")
      expect names(tab)[3..] == ["C"] and sunken(tab) == "B A R S T U V W X"
    }
  }
}

test "a sunken shape's dialog stays with it, and closes for good if another tab brings it back" {
  set_time_limit(120s)
  var bowl = bowl_of(letters("A"), deep: letters("X Y Z"))
  tab = arrive_at(bowl)
  tab.click("The deep")
  tab.click("Y")
  _ = bring_back(edit bowl, "Y")
  save_elsewhere(tab, bowl)
  expect tab.count(css("dialog")) == 0
  let_go(edit bowl, "Y")
  save_elsewhere(tab, bowl)
  expect tab.count(css("dialog")) == 0

  tab.click("X")
  let_go(edit bowl, "A")
  save_elsewhere(tab, bowl)
  tab.click("Bring it back")
  expect sunken(tab) == "A Y Z"
}

test "a shape's dialog and news don't return when another tab sinks it and brings it back" {
  set_time_limit(120s)
  var bowl = bowl_of([], deep: letters("A"))
  tab = arrive_at(bowl)
  tab.click("The deep")
  choose_for(tab, "A", "Bring it back")
  tab.click("Shapes")
  tab.click("A")
  expect Mention.all.all(each => tab.has_text(css(each.selector), "A"))

  save_elsewhere(tab, bowl)
  _ = bring_back(edit bowl, "A")
  save_elsewhere(tab, bowl)
  expect names(tab).has("A") and Mention.all.filter(each => tab.count(css(each.selector)) > 0) == []
}

test "a yes rubs out the drawing that was picked, though another tab has fed the bowl meanwhile" {
  set_time_limit(120s)
  (first, second) = (arrive(), arrive())
  for stencil in ["cat", "boat"] { feed_tracings(first, stencil, 1) }
  ask_to_rub_out(first, 2)
  feed_tracings(second, "snail", 1)
  [snail, boat, _] = drawings(second) else panic("it has been fed three")
  first.click("Yes, rub it out")
  expect drawings(first) == [snail, boat] and drawings(second) == [snail, boat]
}

test "a yes rubs nothing out if the drawing has gone meanwhile" {
  set_time_limit(120s)
  lines = List.filled_by(25, i => [at(100, 20 * i), at(200, 20 * i)].list())
  count = each(1, 2, 24)
  var bowl = fed_on(lines[..count])
  tab = arrive_at(bowl)
  ask_to_rub_out(tab, count)
  if count == 24 { bowl = fed_on(lines) } else { bowl.rub_out(drawing_of([lines[0]])) }
  save_elsewhere(tab, bowl)
  tab.click("Yes, rub it out")
  expect tab.has_text(role(:alert), "That drawing had already gone") and news(tab) == ""
  expect drawings(tab).size == bowl.memories.size
}

test "a yes rubs nothing out if the drawing has taught a shape meanwhile" {
  set_time_limit(120s)
  hooks = three_times(hook(300, 700, 120))
  tab = arrive_at(fed_on(hooks[..2]))
  ask_to_rub_out(tab, 2)
  save_elsewhere(tab, fed_on(hooks))
  tab.click("Yes, rub it out")
  expect tab.has_text(role(:alert), "This one taught “{fed_on(hooks).learned[0].name}”.")
  expect drawings(tab).size == 3 and news(tab) == ""
}

test "the question goes with its bowl, though the next to open has the same drawing" {
  set_time_limit(120s)
  tab = arrive()
  feed_tracings(tab, "cat", 1)
  save_elsewhere(tab, Bowl("Spare", noon))
  tab.click("Spare")
  tab.click("Feed it again")
  ask_to_rub_out(tab, 1)
  tab.store_file("bowls/shared", none)
  expect open_bowl(tab) == "Your bowl" and tab.count(css("dialog")) == 0
  expect drawings(tab).size == 1
}

test "another tab stops showing a rubbed-out drawing, and the news goes if it feeds that again" {
  set_time_limit(120s)
  (first, second) = (arrive(), arrive())
  feed_stroke(first, [(100, 200), (800, 200)])
  feed_tracings(second, "cat", 1)
  rub_out(first, 1)
  expect second.texts(css(".ingredients li")) == ["Reed ×1 100%"] and news(second) == ""

  expect news(first) == "The drawing that you picked has been rubbed out."
  wait(1s)
  second.click("Feed it again")
  expect news(first) == "" and drawings(first).size == 2
}

test "another tab's copy stays on show when a different drawing is rubbed out" {
  set_time_limit(120s)
  (first, second) = (arrive(), arrive())
  feed_stroke(second, [(100, 200), (800, 200)])
  feed_tracings(first, "cat", 2)
  rub_out(first, 1)
  expect second.texts(css(".ingredients li")) == ["Reed ×1 100%"]
}

test "a bowl that another tab has emptied can't be poured" {
  set_time_limit(120s)
  (first, second) = (arrive(), arrive())
  first.click("Pour two together")
  empty(second, "Raised on teapots")
  expect first.is_disabled("Pour")
}

test "when a chosen bowl is emptied, no other takes its place until one is picked" {
  set_time_limit(120s)
  (first, second) = (arrive(), arrive())
  for _ in 0..2 {
    wait(1s)
    pick_from_menu(second, "Fill a new bowl")
  }

  select = each("First bowl", "Second bowl")
  first.click("Pour two together")
  first.type("Second bowl", "Raised on teapots")
  first.type(select, "New bowl")
  empty(second, "New bowl")
  expect named_in(first, select) == "Choose a bowl" and first.is_disabled("Pour")
  first.press_in("Name the third bowl", "enter")
  expect bowls(second) == ["Raised on teapots", "Your bowl", "New bowl 2"]

  first.type(select, "New bowl 2")
  expect first.count(css("option")) == 6
  first.click("Pour")
  parents = if select == "First bowl" {
    "“New bowl 2” and “Raised on teapots”"
  } else {
    "“Your bowl” and “New bowl 2”"
  }

  expect first.is_visible("Poured from {parents}.")
}

test "the bowls that are named are the ones poured, though another tab changes the shelf" {
  set_time_limit(120s)
  (first, second) = (arrive(), arrive())
  wait(1s)
  pick_from_menu(second, "Fill a new bowl")
  feed_tracings(second, "snail", 3)
  first.click("Pour two together")
  first.type("Second bowl", "New bowl")

  // The chosen bowl learns another shape and gets a new name, and the one before it goes.
  feed_tracings(second, "snail", 1)
  rename_bowl(second, "Snails")
  snails = names(second)
  empty(second, "Raised on teapots")

  expect named_in(first, "First bowl") == "Your bowl" and named_in(first, "Second bowl") == "Snails"
  first.click("Pour")
  expect first.is_visible("Poured from “Your bowl” and “Snails”.")
  expect names(first).sorted() == snails.sorted() and snails.size == 5
}
