// Rubs out the drawing that's picked, which is the one whose copy is on show.
import icons { Icon }
import widgets/dialog
import ../rules/bowl { Indelible }
import ../rules/drawing { Drawing }
import ../state/commands
import ../state/shelf
import ../state/stage
import ./refusals { Refused }

pub view RubbingOut() {
  var refusal: Indelible? = none
  var at_risk: Drawing? = none

  fn ask_about(drawing: Drawing) {
    @refusal = none
    shelf.bowl.check_can_rub_out(drawing) catch why {
      @refusal = why
      return
    }

    @at_risk = drawing
  }

  // The question goes if another tab empties the bowl. One may change it in other ways meanwhile,
  // so the bowl checks again after a yes.
  task ask_first {
    restart on @at_risk

    drawing = @at_risk else return
    if await agrees_to_rub_out() {
      commands.rub_out(drawing) catch why { @refusal = why }
    }

    @at_risk = none
  }

  task drop_old_refusal {
    restart on stage.act

    @refusal = none
  }

  if not shelf.bowl.memories.is_empty() {
    <button
      class="rub"
      disabled={stage.showing is not :copy_of(_)}
      on.click={if stage.showing is :copy_of(drawing) { ask_about(drawing) }}
    >
      <Icon name={icons.eraser}/>
      "Rub it out"
    </button>
  }
  if @refusal is some(why) { <Refused class="refusal"><Reason why={why}/></Refused> }
}

fn agrees_to_rub_out() -> Bool {
  await dialog.confirm(
    "Rub out the drawing that you picked?",
    detail: "This bowl forgets it for good, and that can't be undone. Other bowls, and bottles that were already made, stay as they are.",
    accept: "Yes, rub it out",
    is_destructive: true,
  )
}

view Reason(why: Indelible) {
  match why {
    :has_gone => "That drawing had already gone, so nothing was rubbed out."
    :has_taught(known, sunken) => {
      shapes = known.map(name => "“{name}”") + sunken.map(name => "“{name}” (in the deep)")
      "It can't be rubbed out, since a shape keeps the drawings that taught it. This one taught {shapes.join(", ")}."
      " To be rid of it, pour this bowl with a new one while all that it taught is in the deep, and rub it out of the third."
    }
  }
}
