// The bowls that this browser keeps, and which of them is open.
import page
import storage
import ../rules/bowl { Bowl, Growth }
import ../rules/drawing { Drawing }
import ../rules/lessons { Sunken }
import ../rules/names { numbered }
import ../rules/stencils { Stencil }
import ../scene/colors { water_hue }

live stored = storage.records<Bowl>("bowls")

pub var open_key = ""
pub live damaged_count = @stored.unreadable.size
pub live is_ready = @stored.all.has(@open_key)
pub live is_saved = @stored.is_saved
pub live has_failed_to_save = @stored.has_failed

// An empty bowl stands in for the moment before the shelf has loaded.
pub live bowl = @stored.all.get(@open_key) else Bowl("", Moment.epoch())
pub live vocabulary = @bowl.vocabulary()
pub live colors = @bowl.colors

pub data Label { key key: Text, name: Text, hue: Int, filled_at: Moment }

// Every bowl, the oldest first.
pub live labels = @stored.all
  .map((key, each) => Label {
    key,
    name: each.name,
    hue: water_hue(each.learned),
    filled_at: each.filled_at,
  })
  .sorted_by(label => (label.filled_at, label.key[..]))

// Every page test checks this after each step. Only an old shelf, or two tabs that name bowls at
// the same instant, can break it.
tested claim Set.of(@labels.map(label => label.name)).size == @labels.size

// This runs when the page loads, and again if the open bowl is emptied, here or in another tab.
task open_a_bowl {
  run while not @stored.is_loading and not @is_ready

  if @stored.all.is_empty() { stock_shelf() }
  @open_key = @stored.all.map((key, each) => (each.visited_at, key)).max()?.1 else ""
}

// A first visit finds a young sea, and an older one that shows what a diet can do.
fn stock_shelf() {
  now = Clock.now()
  var elder = Bowl("Raised on teapots", now - 1s)
  for seed, stencil in [Stencil.teapot, :teapot, :teapot, :teapot, :teapot, :teapot, :visitor] {
    _ = elder.feed(stencil.trace(seed).drawing() else continue, now - 1s)
  }

  @stored.set(page.uuid(), elder)
  @stored.set(page.uuid(), Bowl("Your bowl", now))
}

// A feeding is a visit, so the sea first has any dreams that it's owed.
pub fn feed(drawing: Drawing) -> Growth? {
  now = Clock.now()
  var fed = @bowl
  _ = fed.wake(now, u32.wrap(now.ms()))
  growth = fed.feed(drawing, now)
  @stored.set(@open_key, fed)
  growth
}

// Returns how many dreams the open bowl has had since it was last visited.
pub fn wake(seed: u32) -> Int {
  var woken = @bowl
  count = woken.wake(Clock.now(), seed)
  @stored.set(@open_key, woken)
  count
}

pub fn rename_shape(slot: Int, name: Str) {
  @stored.change(@open_key, each => each.rename_shape(slot, name))
}

pub fn set_kept(slot: Int, is_kept: Bool) {
  _ = @stored.change(@open_key, each => each.set_kept(slot, is_kept))
}

pub fn let_go(slot: Int, may_lose: Sunken?) {
  _ = @stored.change(@open_key, each => each.let_go(slot, may_lose))
}

pub fn bring_back(depth: Int) -> Growth {
  var changed = @bowl
  growth = changed.bring_back(depth)
  @stored.set(@open_key, changed)
  growth
}

pub fn rub_out(drawing: Drawing) { _ = @stored.change(@open_key, each => each.rub_out(drawing)) }

pub fn bowl_at(key: Str) -> Bowl? { @stored.all.get(key) }
pub fn open(key: Str) { @open_key = key }
pub fn remove(key: Str) { @stored.remove(key) }

pub fn rename(wanted: Str) {
  others = @labels.filter(label => label.key != @open_key)
  name = numbered(wanted, others.map(label => label.name))
  @stored.change(@open_key, each => each.rename(name))
}

pub fn fill_new() { add(Bowl("New bowl", Clock.now())) }

// Puts a bowl on the shelf beside the others, under a name of its own, and opens it.
pub fn add(take bowl: Bowl) {
  bowl.rename(unused_name(bowl.name))
  key = page.uuid()
  @stored.set(key, bowl)
  @open_key = key
}

pub fn unused_name(wanted: Str) -> Text { numbered(wanted, @labels.map(label => label.name)) }
