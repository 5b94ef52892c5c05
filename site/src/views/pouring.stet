// Chooses two bowls to pour together, and shows what the third would know.
import unicode
import widgets/dialog
import ../rules/bowl { Bowl, pour }
import ../rules/shapes { innate_count }
import ../scene/colors { water_hue }
import ../state/commands
import ../state/shelf
import ./pictures { Glyph, SmallBowl }

pub view Pouring(on.close) {
  var first_key = shelf.open_key
  var second_key = shelf.labels.first_where(label => label.key != shelf.open_key)?.key else ""
  var name = ""

  // It's none if one bowl is chosen twice, or if another tab has emptied one.
  live third: Bowl? = if @first_key != @second_key
      and shelf.bowl_without_visits(@first_key) is some(first)
      and shelf.bowl_without_visits(@second_key) is some(second) {
    pour(first, second, shelf.unused_name("Mixed waters"), Moment.epoch())
  } else {
    none
  }

  fn submit() {
    usual_name = @third?.name else return
    typed = unicode.trim(@name)
    commands.pour(@first_key, @second_key, if typed.is_empty() { usual_name } else { typed })
    on.close()
  }

  <dialog.Dialog class="pouring" aria-label="Pour two bowls together" on.close={on.close()}>
    <h2>"Pour two bowls together"</h2>
    <p class="aside">
      "A ladle from each starts a third. They take turns to give their kept shapes and then their best loved, and lose nothing themselves. Any that find no room start its deep."
    </p>
    <form on.submit={submit()}>
      <div class="parents">
        <Parent label="First bowl" chosen={edit @first_key}/>
        <Parent label="Second bowl" chosen={edit @second_key}/>
      </div>
      <div class="third" role="status">
        if @third is some(bowl) {
          <Contents bowl={bowl}/>
        } else {
          <p>"Choose two different bowls."</p>
        }
      </div>
      <label>
        "Name the third bowl"
        <input maxlength="40" autocomplete="off" placeholder={@third?.name} value={edit @name}/>
      </label>
      <footer>
        <button type="button" on.click={on.close()}>"Cancel"</button>
        <button class="primary" disabled={@third is none}>"Pour"</button>
      </footer>
    </form>
  </dialog.Dialog>
}

view Parent(label: Str, edit chosen: Text) {
  <div class="parent">
    <select aria-label={label} value={edit @chosen}>
      // Another tab may have emptied the chosen bowl, or there may be no second one to choose.
      if shelf.bowl_without_visits(@chosen) is none {
        <option value={@chosen} disabled>"Choose a bowl"</option>
      }
      for each in shelf.labels { <option value={each.key}>{each.name}</option> }
    </select>
    if shelf.bowl_without_visits(@chosen) is some(bowl) { <Contents bowl={bowl}/> }
  </div>
}

view Contents(bowl: Bowl) {
  <div class="contents">
    <SmallBowl hue={water_hue(bowl.learned)}/>
    <div class="learned">
      for i, shape in bowl.learned key i {
        <Glyph figure={shape.shape().figure} color={bowl.colors[innate_count + i]}/>
      }
    </div>
    <small>{bowl.learned.size.with_noun("learned shape", "learned shapes")}</small>
  </div>
}
