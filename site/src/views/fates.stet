// The say that a player has in what the sea forgets.
import icons { Icon }
import widgets/dialog
import ../rules/bowl { Refusal, WouldLose }
import ../rules/lessons { Sunken, max_kept }
import ../state/commands
import ../state/shelf
import ./double_press
import ./refusals { Refused }

pub view Keeping(slot: Int) {
  var refusal: Refusal? = none
  var at_risk: Sunken? = none
  live is_kept = shelf.bowl.learned_at(slot)?.is_kept == true

  fn toggle_kept(event: PointerEvent) {
    if double_press.is_second_click(event) { return }
    @refusal = none
    shelf.set_kept(slot, not @is_kept) catch why { @refusal = why }
  }

  fn let_go(may_lose: Sunken?) {
    @refusal = none
    @at_risk = none
    commands.let_go(may_lose) catch failure {
      match failure {
        Refusal(why) => @refusal = why
        WouldLose(warning) => @at_risk = warning.oldest
      }
    }
  }

  // The question goes if another tab takes this shape away. It's asked again if, by the time of a
  // yes, a different shape is the oldest.
  task ask_first {
    restart on @at_risk

    oldest = @at_risk else return
    if await agrees_to_lose(oldest) { let_go(oldest) } else { @at_risk = none }
  }

  if @is_kept {
    <p class="aside">"It's kept safe, so the sea won't forget it, however little it's loved."</p>
  } else if shelf.bowl.next_to_go() == slot {
    <p class="aside">"It's next to go, when the sea needs room for another shape."</p>
  }
  <p class="row">
    <button type="button" on.click={toggle_kept(event)}>
      <Icon name={icons.anchor}/>
      if @is_kept { "Stop keeping it" } else { "Keep it safe" }
    </button>
    <button type="button" on.click={let_go(none)}>
      <Icon name={icons.arrow_down_to_line}/>"Let it go"
    </button>
  </p>
  if @refusal is some(why) { <Refused><Reason why={why}/></Refused> }
}

fn agrees_to_lose(oldest: Sunken) -> Bool {
  await dialog.confirm(
    "Lose “{oldest.name}” for good?",
    detail: "The deep is full. Letting this shape go pushes out the oldest there, which can't be brought back.",
    accept: "Lose it",
    is_destructive: true,
  )
}

pub view BringingBack(shape: Sunken) {
  var refusal: Refusal? = none

  if shelf.bowl.next_to_go() is some(slot) {
    <p class="aside">
      "The bowl is full, so “{shelf.vocabulary[slot].name}” will sink if this one comes back."
    </p>
  }
  <p class="row">
    <button type="button" on.click={commands.bring_back(shape) catch why { @refusal = why }}>
      <Icon name={icons.arrow_up_from_line}/>
      "Bring it back"
    </button>
  </p>
  if @refusal is some(why) { <Refused><Reason why={why}/></Refused> }
}

view Reason(why: Refusal) {
  match why {
    :keeps_enough => "A bowl can keep only {max_kept} shapes safe. Stop keeping another one first."
    :is_kept => "It can't be let go while it's kept safe."
    :knows_one_like_it(name) => {
      "It can't come back while the sea knows “{name}”, which looks like it."
    }
  }
}
