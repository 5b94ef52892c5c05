// What becomes of a change that can't be saved yet, whatever another tab does while it waits.
import json
import test_tabs { BrowserTab, css, open_blank_tab, wait }
import ./rules/bowl { Bowl }
import ./rules/letters { bowl_of, letters }
import ./rules/samples { at, memory_of }
import ./visitor {
  arrive, arrive_at, bottle_open_bowl, bowls, choose_for, drawings, feed_stroke, feed_tracings,
  headline, leave_for, marks, names, news, open_bowl, rename_bowl, rub_out, rubbed_out,
  save_elsewhere, sunken,
}

with test_tabs

const unsaved = "Your changes couldn't be saved on this device."

const lost =
  "Your unsaved changes to “Your bowl” were lost, because another tab changed that bowl first."

test "with storage full, the sea still copies, and the page says that it couldn't save" {
  tab = arrive()
  tab.set_storage_full(true)
  feed_tracings(tab, "fish", 1)
  expect headline(tab).starts_with("A copy in") and tab.screen().contains("save")
}

test "a first visit works even if nothing can be saved" {
  tab = open_blank_tab()
  tab.set_storage_full(true)
  tab.visit("/")
  feed_tracings(tab, "fish", 1)
  expect headline(tab).starts_with("A copy in")
}

test "a tab that looked at a bowl, or fed it, while storage was full undoes nothing later" {
  set_time_limit(180s)
  first = arrive()
  first.set_reduced_motion(true)
  for stencil in ["cat", "boat"] { feed_tracings(first, stencil, 1) }
  [boat, _] = drawings(first) else panic("it has been fed two")
  first.set_storage_full(true)
  for bowl in ["Raised on teapots", "Your bowl"] { first.click(bowl) }
  has_fed_a_fish = each(false, true)
  if has_fed_a_fish { feed_tracings(first, "fish", 1) }
  first.hide()
  first.set_storage_full(false)
  wait(35s)

  // A fish that was waiting has either been saved by now, or is about to be lost.
  second = arrive()
  second.set_reduced_motion(true)
  has_saved_fish = drawings(second).size == 3
  rub_out(second, if has_saved_fish { 3 } else { 2 })
  feed_tracings(second, "snail", 4)
  second.click("Shapes")
  shapes = names(second)
  choose_for(second, shapes[3], "Keep it safe")
  remembered = drawings(second)
  expect remembered.size == if has_saved_fish { 6 } else { 5 }
  expect remembered.last() == boat and shapes.size == 5

  second.hide()
  wait(1m)
  first.show()
  wait(4s)
  expect first.has_text(css("body"), lost) == (has_fed_a_fish and not has_saved_fish)
  bottled = json.decode<Bowl>(bottle_open_bowl(first))
  expect bottled.memories.size == remembered.size and bottled.learned[0].is_kept
  second.show()
  for tab in [first, second] {
    for _ in 0..2 {
      expect drawings(tab) == remembered
      tab.click("Shapes")
      expect names(tab) == shapes and marks(tab) == ["{shapes[3]}: kept"]
      tab.reload()
    }
  }
}

// All that a player can do to a bowl, and all that another tab can do while that waits to be saved.
type Deed = looks | feeds | renames | renames_a_shape | keeps | lets_go | brings_back | rubs_out
type Meanwhile = nothing | looks | changes_it | empties_it

fn carry_out(tab: BrowserTab, deed: Deed) {
  match deed {
    :looks => for bowl in ["Your bowl", "Letters"] { tab.click(bowl) }
    :feeds => feed_stroke(tab, [(100, 800), (800, 800)])
    :renames => rename_bowl(tab, "Puddle")
    :renames_a_shape => {
      tab.click("A")
      tab.type("Your name for it", "Mine")
      tab.press("escape")
    }
    :keeps => choose_for(tab, "A", "Keep it safe")
    :lets_go => choose_for(tab, "A", "Let it go")
    :brings_back => {
      tab.click("The deep")
      choose_for(tab, "Z", "Bring it back")
    }
    :rubs_out => rub_out(tab, 1)
  }
}

fn contents(tab: BrowserTab) -> List<Text> {
  tab.click("Shapes")
  [open_bowl(tab)].list() + names(tab) + marks(tab) + [sunken(tab)].list() + drawings(tab)
}

test "saved work always stands, and a change that had to wait is saved, or is said to be lost" {
  set_time_limit(180s)
  (deed, meanwhile) = (each(Deed.all), each(Meanwhile.all))
  line = memory_of([[at(100, 100), at(800, 100)]])
  tab = arrive_at(bowl_of(letters("A"), deep: letters("Z"), memories: [line]))
  tab.set_reduced_motion(true)
  tab.set_storage_full(true)
  carry_out(tab, deed)
  wanted = contents(tab)
  tab.hide()
  tab.set_storage_full(false)

  theirs = bowl_of(letters("B C"))
  match meanwhile {
    :nothing => {}
    :looks => {
      other = arrive()
      other.click("Letters")
      other.close()
    }
    :changes_it => save_elsewhere(tab, theirs)
    :empties_it => tab.store_file("bowls/shared", none)
  }

  wait(6s)
  tab.show()
  wait(2s)
  is_overtaken = meanwhile is :changes_it | :empties_it
  expect tab.has_text(css("body"), "were lost") == (is_overtaken and deed != :looks)
  expect not tab.has_text(css("body"), unsaved)

  saved = tab.stored_file("bowls/shared").map(file => json.decode<Bowl>(file.text()))
  match meanwhile {
    :nothing | :looks => {
      tab.reload()
      tab.click(wanted[0])
      expect contents(tab) == wanted
    }
    :changes_it => {
      expect saved?.learned == theirs.learned and saved?.memories == theirs.memories
      expect contents(tab) == ["Letters", "Reed", "Swell", "Bubble", "B", "C", ""]
    }
    :empties_it => expect saved is none and bowls(tab) == ["Raised on teapots", "Your bowl"]
  }
}

test "a change that's waiting can be tried again, and the browser asks before it's left behind" {
  set_time_limit(120s)
  tab = arrive()
  tab.set_storage_full(true)
  tab.click("Raised on teapots")
  tab.click("Your bowl")
  expect not tab.has_text(css("body"), unsaved)
  feed_tracings(tab, "fish", 1)
  tab.click("Try again")
  wait(1s)
  tab.click("Dismiss")
  wait(1s)
  expect not tab.has_text(css("body"), unsaved)
  feed_tracings(tab, "cat", 1)
  expect tab.has_text(css("body"), unsaved)

  tab.set_storage_full(false)
  tries_again = each(true, false)
  if tries_again { tab.click("Try again") }
  tab.reload()
  expect tab.browser_messages().has("Leave site?") != tries_again
  tab.click("Your bowl")
  expect drawings(tab).size == if tries_again { 2 } else { 0 }
}

test "a rubbing out that's lost isn't reported, though its drawing is now only in a shape" {
  set_time_limit(120s)
  tab = arrive_at(bowl_of([], memories: [letters("A")[0].lessons[0].memory]))
  tab.set_storage_full(true)
  rub_out(tab, 1)
  tab.set_storage_full(false)
  save_elsewhere(tab, bowl_of(letters("A")))
  expect tab.has_text(css("body"), "were lost") and news(tab) == ""
}

test "a change that's lost with its bowl leaves no news, even of the next bowl's dream" {
  set_time_limit(120s)
  tab = arrive_at(bowl_of([]))
  leave_for(tab, 11m)
  tab.set_storage_full(true)
  feed_tracings(tab, "cat", 1)
  tab.set_storage_full(false)
  tab.store_file("bowls/shared", none)
  expect tab.has_text(css("body"), "were lost") and open_bowl(tab) == "Your bowl"
  expect headline(tab).starts_with("It dreamed of a") and news(tab) == ""
}

test "the news doesn't say that a drawing is rubbed out while it's still in the saved bowl" {
  set_time_limit(120s)
  tab = arrive()
  wait(1s)
  feed_tracings(tab, "cat", 2)
  tab.set_storage_full(true)
  rub_out(tab, 1)
  expect news(tab) == "That couldn't be saved, so the drawing may be back after a reload."

  // Any later save takes the change along.
  tab.set_storage_full(false)
  is_saved_later = each(true, false)
  if is_saved_later {
    rename_bowl(tab, "Puddle")
    expect news(tab) == rubbed_out
  }

  tab.reload()
  expect drawings(tab).size == if is_saved_later { 1 } else { 2 }
}
