// The words under the bowl, which say what it's raising and what that's made of.
import ../rules/drawing { Drawing }
import ../rules/dreams { Dream }
import ../rules/sculpting { percent_of }
import ../rules/tally { shares_of }
import ../state/examined
import ../state/news
import ../state/shelf
import ../state/stage
import ../state/storeroom
import ./pictures { Glyph }

pub view Caption() {
  <figcaption>
    <div role="status">
      match stage.showing {
        :daydream(_) => <p class="headline">
          "The sea is daydreaming. Feed it a drawing to wake it."
        </p>
        :past_dream(dream) => <p class="headline">
          if stage.dream is none {
            "That dream has faded."
          } else {
            "It dreamed of a {dream.form.name}."
          }
        </p>
        :copy_of(drawing) => <CopyHeadline drawing={drawing}/>
      }
      <News/>
    </div>
    if stage.showing is :copy_of(drawing) { <Ingredients drawing={drawing}/> }
    if stage.dream is some(dream) { <DreamIngredients dream={dream}/> }
  </figcaption>
}

view CopyHeadline(drawing: Drawing) {
  live percent = percent_of(drawing, stage.pieces.sum(piece => piece.explains))

  <p class="headline">
    if stage.pieces.is_empty() {
      "None of its shapes explains any of that drawing."
    } else {
      "A copy in {stage.pieces.size.with_noun("piece", "pieces")}, explaining {@percent}% of the drawing."
    }
  </p>
}

view Ingredients(drawing: Drawing) {
  <ul class="ingredients" aria-label="What the copy is made of">
    for share in shares_of(stage.pieces, drawing) {
      <Ingredient slot={share.slot}>
        " ×{share.count} " <small>"{share.percent}%"</small>
      </Ingredient>
    }
  </ul>
}

view DreamIngredients(dream: Dream) {
  <ul class="ingredients" aria-label="What the dream is made of">
    for slot in Set.of([dream.body, dream.limb, dream.trim]).keys() { <Ingredient slot={slot}/> }
  </ul>
}

view Ingredient(slot: Int, children: view()) {
  shape = shelf.vocabulary[slot]

  <li on.pointerenter={stage.spotlight(slot)} on.pointerleave={stage.spotlight(none)}>
    <Glyph figure={shape.figure} color={shelf.colors[slot]}/>
    {shape.name}
    children()
  </li>
}

view News() {
  match news.current {
    :nothing => {}
    :poured(_, _) => <p class="news">"The two seas have mingled in a third bowl."</p>
    :dreamed(count) => <p class="news">
      "While it was left alone, it had {count.with_noun("dream", "dreams")}."
    </p>
    :seen_before => <p class="news">
      "It has met this very drawing before, so that doesn't count as a new sighting."
    </p>
    :rubbing_out(_) => <p class="news">
      if storeroom.has_failed {
        "That couldn't be saved, so the drawing may be back after a reload."
      } else {
        "Rubbing it out…"
      }
    </p>
    :rubbed_out(_) => <p class="news">"The drawing that you picked has been rubbed out."</p>
    :sank(shape) => <p class="news">"It has let {shape.name} sink to the deep."</p>
    :returned(_, growth) => {
      shape = shelf.vocabulary.get(news.fresh else return) else return
      <p class="news learned">
        "{shape.name} is back from the deep."
        if growth.forgotten is some(name) { " {name} has sunk in its place." }
      </p>
    }
    :learned(_, growth) => {
      slot = news.fresh else return
      shape = shelf.vocabulary.get(slot) else return
      <p class="news learned">
        "It has learned a new shape, {shape.name}."
        if growth.forgotten is some(name) {
          " To make room, it forgot {name}. That has sunk to the deep."
        }
        if growth.lost is some(name) { " {name}, the oldest there, is lost for good." }
        " "
        <button class="link" on.click={examined.open(slot)}>"See where it came from"</button>
      </p>
    }
  }
}
