import test_tabs { css, role }
import ./rules/letters { bowl_of, keep, letter, letters, seen_twice }
import ./visitor {
  arrive, arrive_at, choose_for, feed_letter, love_for, marks, names, news, sunken,
}

with test_tabs

test "keeping the next to go moves that mark on, and a new shape takes the other's place" {
  set_time_limit(120s)

  // A, B and C explain none of a J.
  shapes = [letter("A", 2), letter("B", 5), letter("C", 5)].list() + letters("D E F G H I")
  tab = arrive_at(bowl_of(shapes, memories: seen_twice("J")))
  expect marks(tab) == ["A: next to go"]
  choose_for(tab, "A", "Keep it safe")
  expect marks(tab) == ["A: kept", "B: next to go"]
  expect tab.attribute("B", "aria-description") == "next to go"

  feed_letter(tab, "J")
  expect not names(tab).has("B") and news(tab).contains("To make room, it forgot B.")
  expect marks(tab) == ["A: kept", "C: next to go"]
  expect love_for(tab, "A") == "17"
  expect sunken(tab) == "B"
}

test "a fifth shape can't be kept until another isn't, and the marks outlast a reload" {
  set_time_limit(120s)
  var bowl = bowl_of(letters("A B C D E"))
  keep(edit bowl, "A B C D")
  tab = arrive_at(bowl)
  tab.click("E")
  tab.click("Keep it safe")
  expect tab.has_text(role(:alert), "A bowl can keep only 4 shapes safe.")
  tab.click("Close")
  expect marks(tab) == ["A: kept", "B: kept", "C: kept", "D: kept"]

  tab.click("A")
  tab.click("Let it go")
  expect tab.has_text(role(:alert), "It can't be let go while it's kept safe.")
  tab.click("Close")

  choose_for(tab, "A", "Stop keeping it")
  choose_for(tab, "E", "Keep it safe")
  tab.reload()
  tab.click(bowl.name)
  expect marks(tab) == ["B: kept", "C: kept", "D: kept", "E: kept"]
}

test "a shape that the sea was born with has only a button to close its dialog" {
  tab = arrive()
  tab.click(each("Reed", "Bubble"))
  expect tab.texts(css("dialog button")) == ["Close"]
}
