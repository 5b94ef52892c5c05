// The say that a player has in what the sea forgets.
import icons { Icon }
import ../rules/bowl { Refusal, max_kept }
import ../rules/shapes { innate_count }
import ../state/shelf

pub view Keeping(slot: Int) {
  var refusal: Refusal? = none
  live is_kept = shelf.bowl.learned.get(slot - innate_count)?.is_kept == true

  fn set_kept(is_wanted: Bool) {
    @refusal = none
    shelf.set_kept(slot, is_wanted) catch why { @refusal = why }
  }

  if @is_kept {
    <p class="aside">"It's kept safe, so the sea won't forget it, however little it's loved."</p>
  } else if shelf.bowl.next_to_go() == slot {
    <p class="aside">"It's next to go, when the sea needs room for another shape."</p>
  }
  <p class="row">
    <button type="button" on.click={set_kept(not @is_kept)}>
      <Icon name={icons.anchor}/>
      if @is_kept { "Stop keeping it" } else { "Keep it safe" }
    </button>
  </p>
  if @refusal is some(why) { <Refused why={why}/> }
}

view Refused(why: Refusal) {
  <p class="alert warning" role="alert">
    match why {
      :keeps_enough => "A bowl can keep only {max_kept} shapes safe. Stop keeping another one first."
      :is_kept => "It can't be let go while it's kept safe."
    }
  </p>
}
