// A Bowl of Living Sea. rules/ has the sea itself, state/ has what the page knows, scene/ paints
// the bowl, and views/ has the rest of what shows.
import widgets/dialog
import widgets/shortcuts
import widgets/toasts
import widgets/tooltips
import ./state/desk
import ./state/examined
import ./state/shelf
import ./state/storeroom

// Tasks run in the order of these imports, and a visit has to pick what's raised before it's
// painted.
import ./state/visiting
import ./views/bowl_picture
import ./views/caption
import ./views/notebook
import ./views/origins
import ./views/sheet
import ./views/shelf_bar

// A bowl goes for good, so only after a yes.
claim before shelf.remove(_) { dialog.confirm returned true }

// So does a shape that's pushed out of the deep by letting another go.
claim before shelf.let_go(_, may_lose) { may_lose is none or dialog.confirm returned true }

// And so does a drawing that's rubbed out.
claim before shelf.rub_out(_) { dialog.confirm returned true }

// Nothing goes around the check for what other tabs have saved.
claim never uses Storage.set_file except [storeroom.save]

type Shortcut = undo

const commands = [shortcuts.Command { id: Shortcut.undo, label: "Undo", keys: "mod+z" }]

view Page() {
  var listener = shortcuts.Listener()

  <div
    class="room"
    on.keydown={if @listener.press(event, commands) is not none { desk.undo_last() }}
  >
    <header class="masthead">
      <hgroup>
        <h1>"A Bowl of Living Sea"</h1>
        <p>"It copies whatever you draw, out of the few shapes it has come to love."</p>
      </hgroup>
      if shelf.is_ready { <shelf_bar.ShelfBar/> }
    </header>
    if storeroom.damaged_count > 0 {
      <p class="alert warning" role="alert">
        "{storeroom.damaged_count.with_noun("saved bowl", "saved bowls")} couldn't be read. Nothing has been erased."
      </p>
    }
    if shelf.is_ready {
      <main>
        <sheet.Desk/>
        <figure class="stage"><bowl_picture.BowlPicture/><caption.Caption/></figure>
        <notebook.Notebook/>
      </main>
      if examined.slot is some(slot) { <origins.Origins slot={slot}/> }
    }
    <dialog.ConfirmDialog/>
    <toasts.ToastList/>
    <tooltips.Tooltips/>
  </div>
}
