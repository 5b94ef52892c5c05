// The bowls in the browser's storage, which every tab shares. A bowl is written only over the copy
// that it was made from. storage.records would write it over whatever was there by then.
import browser
import json
import storage
import widgets/toasts
import ../rules/bowl { Bowl }

const folder = "bowls/"
const retry_time = 5s

// The bowls as this tab has them, including changes that are waiting to be saved.
pub var all = Map<Text, Bowl>()
var waiting = Set<Text>()

// Each bowl's file, as this tab last read or wrote it.
var files = Map<Text, Text>()

pub var is_loading = true
pub var has_failed = false
pub var losses = 0
pub live is_saved = @waiting.is_empty()
pub live damaged_count = @files.count((key, _) => not @all.has(key) and not @waiting.has(key))

live other_tabs = storage.watch(folder, on.outside_change: keep_in_step(:reading_too))

// None empties the bowl. The change shows at once, and is saved a moment later.
pub fn set(key: Str, bowl: Bowl?) {
  hold(key, bowl)
  @waiting.add(key)
  keep_in_step(:saving)
}

fn hold(key: Str, bowl: Bowl?) {
  if bowl is some(filled) { @all[key] = filled } else { @all.swap_remove(key) }
}

// Waits until this tab has all that others have saved.
pub fn read_again() {
  keep_in_step(:reading_too)
  await until not keep_in_step.running
}

type Round = saving | reading_too

// Rounds take turns, or one might read a file from before this tab's own write.
action keep_in_step(round: Round) {
  queue if running

  if round is :reading_too { await read_all() }
  var has_saved_all = true
  for key in @waiting.keys() {
    if not await save(key) { has_saved_all = false }
  }

  @has_failed = not has_saved_all
}

fn read_all() {
  if await Storage.files(folder) is some(found) {
    var texts = Map<Text, Text>()
    for (path, file) in found {
      key = path[folder.size..]

      // One that can't be read is as it was, or else is damaged.
      texts[key] = (await Files.read_text(file)) else @files.get(key) else ""
    }

    for key in @files.keys() + texts.keys() { yield_to(key, texts.get(key)) }
  }

  @is_loading = false
}

// What another tab has saved stands, even if a change to the older copy is waiting here.
fn yield_to(key: Str, text: Text?) {
  if text == @files.get(key) { return }
  theirs = if text is some(saved) { json.try_decode<Bowl>(saved) } else { none }
  if @waiting.swap_remove(key) and theirs != @all.get(key) {
    name = theirs?.name else @all.get(key)?.name else "a bowl"
    toasts.show(
      "Your unsaved changes to “{name}” were lost, because another tab changed that bowl first.",
      kind: :warning,
      duration: 0s,
    )
    @losses += 1
  }

  note_file(key, text)
  hold(key, theirs)
}

fn note_file(key: Str, text: Text?) {
  if text is some(saved) { @files[key] = saved } else { @files.swap_remove(key) }
}

// Returns false if the change has to go on waiting.
pub fn save(key: Str) -> Bool {
  claim before Storage.set_file(_, _) { last yield_to_file(key) returned true }

  asked_at = Clock.now()
  if not await yield_to_file(key) { return false }

  // A tab that was frozen while it read has an old answer.
  if Clock.now() - asked_at > 1s and not await yield_to_file(key) { return false }
  if not @waiting.has(key) { return true }

  bowl = @all.get(key).map(each => copy each)
  text = bowl.map(each => json.encode(each))
  if not await Storage.set_file(folder + key, text.map(each => File([each], key))) { return false }
  note_file(key, text)
  if @all.get(key) == bowl { @waiting.swap_remove(key) }
  true
}

// Reads one bowl's file again. If another tab has changed it, that replaces this tab's bowl, and
// any change that's waiting is dropped. Returns false if the file couldn't be read.
fn yield_to_file(key: Str) -> Bool {
  match await Storage.get_file(folder + key) {
    :found(file) => yield_to(key, (await Files.read_text(file)) else return false)
    :missing => yield_to(key, none)
    :failed(_) => return false
  }

  true
}

task load { keep_in_step(:reading_too) }

task keep_trying {
  run while @has_failed

  loop {
    await sleep(retry_time)
    if not keep_in_step.running { keep_in_step(:saving) }
  }
}

// If the warning is dismissed, the next change brings it back.
task warn_of_failure {
  run while @has_failed
  restart on @all

  warning = "Your changes couldn't be saved on this device."
  while await toasts.show_with_button(warning, "Try again", kind: :error, duration: 0s) {
    keep_in_step(:saving)
  }
}

task ask_before_leaving {
  run while not @is_saved

  window.on_beforeunload(event => event.prevent_default())
  await until @is_saved
}
