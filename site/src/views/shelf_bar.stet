// The row of bowls at the top of the page, and what can be done with them.
import icons { Icon }
import widgets/dialog
import widgets/menus
import ../state/shelf
import ./bottling { Bottling }
import ./naming { NameField }
import ./pictures { SmallBowl }
import ./pouring { Pouring }

type Errand = pouring | renaming | bottling

action empty_bowl() {
  skip if running

  key = shelf.open_key
  is_sure = await dialog.confirm(
    "Empty “{shelf.bowl.name}”?",
    detail: "Its shapes, drawings and dreams go back to the ocean for good. Bowls that were poured from it keep theirs.",
    accept: "Empty it",
    is_destructive: true,
  )
  if is_sure { shelf.remove(key) }
}

pub view ShelfBar() {
  var errand: Errand? = none

  <nav class="shelf" aria-label="Your bowls">
    <div class="bowls">
      for label in shelf.labels {
        <button
          class="plain"
          aria-pressed={label.key == shelf.open_key}
          on.click={shelf.open(label.key)}
        >
          <SmallBowl hue={label.hue}/>
          <span>{label.name}</span>
        </button>
      }
    </div>
    <button aria-label="Pour two together" on.click={@errand = :pouring}>
      <Icon name={icons.blend}/>
      <span class="wide-only">"Pour two together"</span>
    </button>
    <menus.Menu class="icon" aria-label="More about bowls">
      view label() { <Icon name={icons.ellipsis}/> }
      <menus.MenuItem on.click={shelf.fill_new()}>"Fill a new bowl"</menus.MenuItem>
      <menus.MenuItem on.click={@errand = :renaming}>"Rename this bowl"</menus.MenuItem>
      <menus.MenuItem on.click={@errand = :bottling}>"Swap bowls with a friend"</menus.MenuItem>
      <menus.MenuItem disabled={shelf.labels.size < 2} on.click={empty_bowl()}>
        "Empty this bowl"
      </menus.MenuItem>
    </menus.Menu>
  </nav>
  match @errand {
    some(:pouring) => <Pouring on.close={@errand = none}/>
    some(:renaming) => <Renaming key={shelf.open_key} on.close={@errand = none}/>
    some(:bottling) => <Bottling on.close={@errand = none}/>
    none => {}
  }
}

view Renaming(on.close) {
  <dialog.Dialog aria-label="Rename this bowl" on.close={on.close()}>
    <form on.submit={on.close()}>
      <NameField label="This bowl's name" name={shelf.bowl.name} on.rename={shelf.rename(value)}/>
      <footer><button class="primary">"Done"</button></footer>
    </form>
  </dialog.Dialog>
}
