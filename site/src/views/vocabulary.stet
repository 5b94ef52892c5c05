// The bowl's twelve places, and the pieces that may be about to fill one.
import browser
import ../rules/bowl { vocabulary_size }
import ../rules/lessons { lessons_needed, max_love }
import ../rules/noticing { Notion, unlike_notions }
import ../rules/shapes { innate_count }
import ../state/examined
import ../state/news
import ../state/shelf
import ../state/stage
import ./pictures { Glyph }

const notions_shown = 4

pub view Vocabulary() {
  <h2>"Knows {shelf.vocabulary.size} of a possible {vocabulary_size}"</h2>
  <ul class="places" aria-label="Vocabulary">
    for slot in 0..vocabulary_size {
      if slot < shelf.vocabulary.size {
        <Place slot={slot}/>
      } else {
        <li class="vacant" aria-hidden="true"></li>
      }
    }
  </ul>
  <h2>"Stirring in the water"</h2>
  <Stirrings/>
}

// A click leaves the focus on a shape too, but unseen, and that shouldn't keep the foam dim.
fn is_focus_showing() -> Bool { document.query_selector(":focus-visible") is not none }

view Place(slot: Int) {
  shape = shelf.vocabulary.get(slot) else return
  is_kept = shelf.bowl.learned_at(slot)?.is_kept == true
  mark: Str? = if is_kept {
    "kept"
  } else if shelf.bowl.next_to_go() == slot {
    "next to go"
  } else {
    none
  }

  <li class.fresh={news.fresh == slot}>
    <button
      class="plain"
      aria-label={shape.name}
      aria-description={mark}
      on.click={examined.open(slot)}
      on.pointerenter={stage.spotlight(slot)}
      on.pointerleave={stage.spotlight(none)}
      on.focus={if is_focus_showing() { stage.spotlight(slot) }}
      on.blur={stage.spotlight(none)}
    >
      <Glyph figure={shape.figure} color={shelf.colors[slot]}/>
      <span class="name">{shape.name}</span>
      if slot < innate_count {
        <small>"born with"</small>
      } else {
        <meter aria-label="Love for {shape.name}" max={max_love} value={shape.love}></meter>
      }
      if mark is some(words) { <small class="mark" class.kept={is_kept}>{words}</small> }
    </button>
  </li>
}

view Stirrings() {
  live notions = unlike_notions(shelf.bowl.notions(), notions_shown)

  if not @notions.is_empty() {
    <ul class="notions" aria-label="Pieces that it has noticed">
      for i, notion in @notions key i {
        <Stirring notion={notion}/>
      }
    </ul>
  }
  <p class="aside">
    if @notions.is_empty() { "Nothing just now. " }
    "A piece that turns up in {lessons_needed} different drawings becomes a shape, one at each feeding."
    if shelf.vocabulary.size == vocabulary_size {
      " The least loved that isn't kept is then forgotten."
    }
  </p>
}

view Stirring(notion: Notion) {
  <li class.ripe={notion.is_ripe()}>
    <Glyph figure={notion.figure()}/>
    <small>"seen {notion.lessons.size} of {lessons_needed}"</small>
  </li>
}
