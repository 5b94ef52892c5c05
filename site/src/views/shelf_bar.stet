// The row of bowls at the top of the page, and what can be done with them.
import icons { Icon }
import widgets/dialog
import widgets/menus
import ../state/shelf
import ./naming { NameField }
import ./pictures { SmallBowl }
import ./pouring { Pouring }

action empty_bowl() {
  skip if running

  key = shelf.open_key
  is_sure = await dialog.confirm(
    "Empty “{shelf.bowl.name}”?",
    detail: "Its shapes, drawings and dreams go back to the ocean for good. Bowls that were poured from it keep theirs.",
    accept: "Empty it",
    is_destructive: true,
  )
  if is_sure { shelf.remove(key) }
}

pub view ShelfBar() {
  var is_renaming = false
  var is_pouring = false

  <nav class="shelf" aria-label="Your bowls">
    <div class="bowls">
      for label in shelf.labels {
        <button
          class="plain"
          aria-pressed={label.key == shelf.open_key}
          on.click={shelf.open(label.key)}
        >
          <SmallBowl hue={label.hue}/>
          <span>{label.name}</span>
        </button>
      }
    </div>
    <button aria-label="Pour two together" on.click={@is_pouring = true}>
      <Icon name={icons.blend}/>
      <span class="wide-only">"Pour two together"</span>
    </button>
    <menus.Menu class="icon" aria-label="More about bowls">
      view label() { <Icon name={icons.ellipsis}/> }
      <menus.MenuItem on.click={shelf.fill_new()}>"Fill a new bowl"</menus.MenuItem>
      <menus.MenuItem on.click={@is_renaming = true}>"Rename this bowl"</menus.MenuItem>
      <menus.MenuItem disabled={shelf.labels.size < 2} on.click={empty_bowl()}>
        "Empty this bowl"
      </menus.MenuItem>
    </menus.Menu>
  </nav>
  if @is_pouring { <Pouring on.close={@is_pouring = false}/> }
  if @is_renaming {
    <Renaming key={shelf.open_key} on.close={@is_renaming = false}/>
  }
}

view Renaming(on.close) {
  <dialog.Dialog aria-label="Rename this bowl" on.close={on.close()}>
    <form on.submit={on.close()}>
      <NameField label="This bowl's name" name={shelf.bowl.name} on.rename={shelf.rename(value)}/>
      <footer><button class="primary">"Done"</button></footer>
    </form>
  </dialog.Dialog>
}
