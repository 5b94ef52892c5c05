import json
import test_tabs { BrowserTab, css, wait }
import ./rules/bowl { Bowl }
import ./rules/letters { bowl_of, letters }
import ./visitor {
  arrive, arrive_at, bottle_open_bowl, choose_for, feed_tracings, headline, leave_for, marks, news,
  save_elsewhere,
}

with test_tabs

const daydreaming = "The sea is daydreaming. Feed it a drawing to wake it."

test "a young sea daydreams until it's fed, and keeps none of that" {
  tab = arrive()
  expect headline(tab) == daydreaming and tab.count(css(".ingredients li")) >= 2
  feed_tracings(tab, "fish", 1)
  wait(20s)
  expect headline(tab).starts_with("A copy in")
  tab.click("Dreams")
  tab.click("Watch it daydream")
  expect headline(tab) == daydreaming and tab.count(css(".dreams li")) == 0
}

test "one daydream gives way to another" {
  tab = arrive()
  var seen = Set<List<Text>>()
  for _ in 0..5 {
    seen.add(tab.texts(css(".ingredients li")))
    wait(9s)
  }

  expect seen.size > 1
}

test "a sea that's left for half an hour has three dreams to show" {
  tab = arrive()
  feed_tracings(tab, "fish", 1)
  leave_for(tab, 9m)
  expect headline(tab).starts_with("A copy in")
  leave_for(tab, 32m)
  expect news(tab) == "While it was left alone, it had 3 dreams."
  expect headline(tab).starts_with("It dreamed of a")

  tab.click("Dreams")
  expect tab.texts(css(".dreams small")) == ["8 minutes ago", "16 minutes ago", "24 minutes ago"]
  expect tab.texts(css(".dreams [aria-pressed=true] small")) == ["8 minutes ago"]
  tab.click(css(".dreams li:last-child button"))
  form = tab.attribute(css(".dreams li:last-child svg"), "aria-label") else ""
  expect headline(tab) == "It dreamed of {form.lower_ascii()}."
}

test "it dreams while the page is closed, and a reload doesn't repeat that" {
  first = arrive()
  first.close()
  wait(8h)
  tab = arrive()
  expect news(tab) == "While it was left alone, it had 4 dreams."
  tab.reload()
  tab.click("Dreams")
  expect news(tab) == "" and tab.count(css(".dreams li")) == 4
}

test "a change takes a visit's dreams along, and a reload doesn't repeat them" {
  set_time_limit(120s)
  tab = arrive()
  wait(1s)
  tab.click("Raised on teapots")
  leave_for(tab, 25m)
  expect news(tab) == "While it was left alone, it had 2 dreams."
  before = dream_pictures(tab)
  tab.click("Shapes")
  choose_for(tab, "Kessa", "Keep it safe")
  tab.reload()
  expect marks(tab) == ["Kessa: kept"] and news(tab) == ""
  expect dream_pictures(tab) == before and before.size == 2
}

// Each dream, newest first, by its first line. That leaves their leaf of the notes open.
fn dream_pictures(tab: BrowserTab) -> List<Text> {
  tab.click("Dreams")
  List.filled_by(tab.count(css(".dreams li")), i => {
    line = css(".dreams li:nth-child({i + 1}) g:first-child polyline:first-child")
    tab.attribute(line, "points") else panic("no line")
  })
}

test "a sea that's fed the moment that someone is back still has the night's dreams" {
  tab = arrive()
  feed_tracings(tab, "fish", 1)
  leave_for(tab, 8h, pause: 0s)
  tab.click("Feed it again")
  wait(2s)
  tab.click("Dreams")
  expect headline(tab).starts_with("A copy in") and tab.count(css(".dreams li")) == 4
}

test "a sea that's left on the screen for ten minutes, and then fed, has had a dream" {
  set_time_limit(180s)
  tab = arrive()
  tab.set_frame_rate(1)
  tab.set_reduced_motion(true)
  feed_tracings(tab, "fish", 1)
  wait(10m)
  tab.click("Feed it again")
  tab.click("Dreams")
  expect tab.count(css(".dreams li")) == 1
}

test "a feeding counts as a visit" {
  tab = arrive()
  for _ in 0..2 {
    leave_for(tab, 6m, pause: 0s)
    feed_tracings(tab, "fish", 1)
  }

  wait(2s)
  tab.click("Dreams")
  expect tab.is_visible("Watch it daydream") and tab.count(css(".dreams li")) == 0
}

test "an old drawing is copied with today's shapes, and that doesn't feed it" {
  tab = arrive()
  tab.click("Drawings")
  expect tab.is_visible("This sea remembers no drawings.")
  feed_tracings(tab, "snail", 1)
  expect tab.has_text(css(".ingredients"), "Swell")
  feed_tracings(tab, "snail", 3)
  feed_tracings(tab, "cat", 1)
  tab.click("Copy drawing 5 again")

  // Its foot and its shell are now a piece each, and its horns are reeds.
  expect headline(tab).starts_with("A copy in 4 pieces")
  expect tab.is_visible("Remembers 5 of a possible 24")
  expect tab.count(css(".drawings li:first-child polyline")) == 10
}

test "a dream's picture has the colors of just the shapes that its caption names" {
  tab = arrive()
  tab.click("Raised on teapots")
  leave_for(tab, 1h)
  tab.click("Dreams")
  for i in 1..=4 {
    tab.click(css(".dreams li:nth-child({i}) button"))
    expect colors_in(tab, ".dreams li:nth-child({i}) svg > g")
      == colors_in(tab, ".ingredients li", " g")
  }
}

fn colors_in(tab: BrowserTab, items: Str, inside: Str = "") -> Set<Text> {
  Set.of(List.filled_by(tab.count(css(items)), i => {
    tab.attribute(css("{items}:nth-child({i + 1}){inside}"), "style") else panic("no color")
  }))
}

test "a bowl that's opened shows its new dream, though another bowl's copy was on show" {
  set_time_limit(120s)
  tab = arrive()
  feed_tracings(tab, "cat", 1)
  save_elsewhere(tab, Bowl("Sleeper", Clock.now() - 25m))
  tab.click("Sleeper")
  expect headline(tab).starts_with("It dreamed of a")
  expect news(tab) == "While it was left alone, it had 2 dreams."
}

// However briefly a look held an old copy, writing that could undo another tab's save.
test "looking at a bowl never writes it, and its dreams are kept all the same" {
  set_time_limit(120s)
  bowl = bowl_of(letters("A B"), visited_at: Clock.now())
  tab = arrive_at(bowl)
  tab.set_reduced_motion(true)
  leave_for(tab, 25m)
  expect news(tab) == "While it was left alone, it had 2 dreams."
  dreams = json.decode<Bowl>(bottle_open_bowl(tab)).dreams
  for name in ["Your bowl", "Letters"] { tab.click(name) }
  tab.reload()
  expect json.decode<Bowl>(bottle_open_bowl(tab)).dreams == dreams and dreams.size == 2
  expect tab.stored_file("bowls/shared")?.text() == json.encode(bowl)
}

test "a bowl whose last visit is dated in the future dreams from when it's opened" {
  set_time_limit(120s)
  tab = arrive_at(bowl_of([], visited_at: Clock.now() + 1000h))
  leave_for(tab, 11m, pause: 0s)
  expect news(tab) == "While it was left alone, it had 1 dream."
}
