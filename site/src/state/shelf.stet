// The bowls that this browser keeps, and which of them is open.
import page
import storage
import ../rules/bowl { Bowl, Growth }
import ../rules/drawing { Drawing }
import ../rules/lessons { Sunken }
import ../rules/names { numbered }
import ../rules/stencils { Stencil }
import ../rules/visits { Visits }
import ../scene/colors { water_hue }
import ./storeroom

// A visit that can't be saved loses nothing, since the sea is still owed its dreams.
live visits = storage.slot("visits", List<Visits>(), shows_notice: false)

pub var open_key = ""
pub live is_ready = storeroom.all.has(@open_key)

// The open bowl. An empty one stands in for the moment before the shelf has loaded.
pub live bowl = bowl_with_visits(@open_key) else Bowl("", Moment.epoch())
pub live vocabulary = @bowl.vocabulary()
pub live colors = @bowl.colors

pub data Label { key key: Text, name: Text, hue: Int, filled_at: Moment }

// Every bowl, the oldest first.
pub live labels = storeroom.all
  .map((key, each) => Label {
    key,
    name: each.name,
    hue: water_hue(each.learned),
    filled_at: each.filled_at,
  })
  .sorted_by(label => (label.filled_at, label.key[..]))

// Every page test checks this after each step. Only an old shelf, or two tabs that name bowls at
// the same instant, can break it.
tested claim Set.of(@labels.map(label => label.name)).size == @labels.size

fn visits_to(key: Str, bowl: Bowl, all: [Visits]) -> Visits {
  since = bowl.visited_at
  all.first_where(each => each.bowl_key == key and each.since == since)
    else Visits { bowl_key: key, since, latest: since }
}

// It lacks any dreams that it has had since it was last changed, but has all that pouring needs.
pub fn bowl_without_visits(key: Str) -> Bowl? { storeroom.all.get(key) }

fn bowl_with_visits(key: Str) -> Bowl? {
  var saved = try storeroom.all.get(key)
  saved.catch_up(visits_to(key, saved, @visits.value))
  saved
}

// This runs when the page loads, and again if the open bowl is emptied, here or in another tab.
task open_a_bowl {
  run while not storeroom.is_loading and not @is_ready

  if storeroom.all.is_empty() { stock_shelf() }
  last_visits = storeroom.all.map((key, each) => (visits_to(key, each, @visits.value).latest, key))
  @open_key = last_visits.max()?.1 else ""
}

// A first visit finds a young sea, and an older one that shows what a diet can do.
fn stock_shelf() {
  now = Clock.now()
  var elder = Bowl("Raised on teapots", now - 1s)
  for seed, stencil in [Stencil.teapot, :teapot, :teapot, :teapot, :teapot, :teapot, :visitor] {
    _ = elder.feed(stencil.trace(seed).drawing() else continue, now - 1s)
  }

  storeroom.set(page.uuid(), elder)
  storeroom.set(page.uuid(), Bowl("Your bowl", now))
}

// Every change to the open bowl is made here, and takes its visits along.
fn change<R: Owned, E>(make_change: fn(edit Bowl) -> R fails E) -> R fails E {
  var changed = @bowl
  outcome = make_change(edit changed)
  storeroom.set(@open_key, changed)
  outcome
}

// A feeding is a visit, so the sea first has any dreams that it's owed. The bowl is about to be
// written anyway, so this visit goes straight into it, and the two are saved or lost together.
pub fn feed(drawing: Drawing) -> Growth? {
  now = Clock.now()
  change((edit bowl) => {
    // Any seed would do. But tracings come from Random, so a draw here would change the ones that
    // the page tests count on.
    _ = bowl.wake(now, u32.wrap(now.ms()))
    bowl.feed(drawing, now)
  })
}

// A look is a visit too, but mustn't write the bowl, so it's recorded apart. This returns how many
// dreams the open bowl has had since its last visit.
pub fn look_in(seed: u32) -> Int {
  (key, now, is_saved) = (copy @open_key, Clock.now(), storeroom.is_saved)
  saved = storeroom.all.get(key) else return 0
  @visits.change(all => {
    var own = visits_to(key, saved, all)
    count = own.add(now, seed)
    all.retain(other => not own.supersede(other, is_saved))
    all.push(own)
    count
  })
}

pub fn rename_shape(slot: Int, name: Str) { change(bowl => bowl.rename_shape(slot, name)) }

pub fn set_kept(slot: Int, is_kept: Bool) { change(bowl => bowl.set_kept(slot, is_kept)) }

pub fn let_go(slot: Int, may_lose: Sunken?) { change(bowl => bowl.let_go(slot, may_lose)) }

pub fn bring_back(depth: Int) -> Growth { change(bowl => bowl.bring_back(depth)) }

pub fn rub_out(drawing: Drawing) { change(bowl => bowl.rub_out(drawing)) }

pub fn open(key: Str) { @open_key = key }

pub fn remove(key: Str) {
  storeroom.set(key, none)
  @visits.change(all => all.retain(each => each.bowl_key != key))
}

pub fn rename(wanted: Str) {
  others = @labels.filter(label => label.key != @open_key)
  name = numbered(wanted, others.map(label => label.name))
  change(bowl => bowl.rename(name))
}

pub fn fill_new() { add(Bowl("New bowl", Clock.now())) }

// Puts a bowl on the shelf beside the others, under a name of its own, and opens it.
pub fn add(take bowl: Bowl) {
  bowl.rename(unused_name(bowl.name))
  key = page.uuid()
  storeroom.set(key, bowl)
  @open_key = key
}

pub fn unused_name(wanted: Str) -> Text { numbered(wanted, @labels.map(label => label.name)) }
