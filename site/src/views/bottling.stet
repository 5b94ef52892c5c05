// Saves a bowl as a file, and opens a friend's, so that seas from different homes can be poured.
import browser
import icons { Icon }
import json
import uploads
import widgets/dialog
import ../rules/bowl { Bowl }
import ../state/shelf

// The fullest possible bowl takes about 1.3 megabytes.
const largest_file = 4_000_000

fn download() {
  Files.download(File([json.encode(shelf.bowl)], "{shelf.bowl.name}.sea.json"))
}

fn read_bowl(file: File) -> Bowl? {
  if Files.size(file) > largest_file { return none }
  json.try_decode<Bowl>(try await Files.read_text(file))
}

pub view Bottling(on.close) {
  var refused: Text? = none

  action uncork(file: File) {
    skip if running

    if await read_bowl(file) is some(bowl) {
      shelf.add(bowl)
      await on.close()
    } else {
      @refused = Files.name(file)
    }
  }

  <dialog.Dialog aria-label="Swap bowls with a friend" on.close={on.close()}>
    <h2>"Swap bowls with a friend"</h2>
    <p class="aside">
      "A bottle is a file with a copy of a bowl in it, including the drawings that it remembers and those that taught it. Open a friend's, and you can pour it with yours."
    </p>
    <p class="row">
      <button on.click={download()}><Icon name={icons.download}/>"Bottle this bowl"</button>
      <uploads.FileButton
        accept=".json"
        multiple={false}
        on.files={for file in value { uncork(file) }}
      >
        <Icon name={icons.upload}/>
        "Open a bottle"
      </uploads.FileButton>
    </p>
    if @refused is some(name) {
      <p class="alert danger" role="alert">
        "There's no living sea in “{name}”. It's damaged, or isn't a bottle."
      </p>
    }
    <footer><button type="button" on.click={on.close()}>"Close"</button></footer>
  </dialog.Dialog>
}
