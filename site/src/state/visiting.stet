// What happens by itself while a bowl is open: it greets the player, wakes, and keeps up with other
// tabs.
import browser
import ./examined
import ./news { News }
import ./shelf
import ./stage
import ./storeroom

var just_poured: News? = none

// The next bowl to open is one that has just been poured, and has this to tell.
pub fn expect_poured(pouring: News) { @just_poured = pouring }

task visit {
  run while shelf.is_ready
  restart on shelf.open_key

  examined.close()
  greet()
  loop {
    wake()
    await return_to_tab()
  }
}

// A bowl begins with its latest copy. One that has just been poured shows off its new mix instead.
fn greet() {
  if @just_poured.take() is some(pouring) {
    stage.doze()
    news.tell(pouring)
  } else {
    stage.raise_latest()
  }
}

fn wake() {
  count = shelf.look_in(stage.new_seed())
  if count == 0 { return }
  stage.raise(:past_dream(shelf.bowl.dreams[0]))
  news.tell(:dreamed(count))
}

fn return_to_tab() {
  loop {
    await Window.wait_for(["visibilitychange"])
    if not document.hidden { break }
  }

  // A tab that has slept may have an old copy of the bowl, which is owed other dreams.
  await storeroom.read_again()
}

// Tasks run in the order that they're written. These two come after `visit`, so that they judge
// what a bowl shows and tells once it's open, and not what the last one left.
task drop_lost_copy {
  run while stage.is_copy_lost

  stage.drop_lost_copy()
}

task settle_news {
  restart on news.current, storeroom.losses

  news.settle()
}
