// Where a shape came from: the drawings that taught it, with the piece that it took from each.
import locale
import widgets/dialog
import ../rules/figure { Figure }
import ../rules/lessons { Lesson, Sunken, figure_taught_by, max_love }
import ../rules/shapes { innate_count }
import ../scene/colors { tint_of }
import ../state/examined
import ../state/shelf
import ./fates { BringingBack, Keeping }
import ./naming { NameField }
import ./pictures { Glyph, Ink, Strokes }

// A sunken shape has no color of its own, so its pieces are marked in this one.
const deep_hue = 200

pub view Origins(slot: Int) {
  shape = shelf.vocabulary.get(slot) else return

  <Frame
    name={shape.name}
    figure={shape.figure}
    color={shelf.colors[slot]}
    on.close={examined.close()}
  >
    if shelf.bowl.learned_at(slot) is some(learned) {
      <Teachers lessons={learned.lessons} hue={tint_of(shelf.colors[slot]).hue}/>
      <p class="aside">
        "The sea's love for it is {shape.love * 100 / max_love} out of 100. That grows as the shape explains drawings, and fades when it doesn't."
      </p>
      <Keeping slot={slot}/>
    } else {
      <p>"Every sea is born knowing this shape, and never forgets it. No drawing taught it."</p>
    }
    view field() {
      if slot >= innate_count {
        <NameField
          label="Your name for it"
          name={shape.name}
          on.rename={shelf.rename_shape(slot, value)}
        />
      }
    }
  </Frame>
}

pub view SunkenOrigins(shape: Sunken, on.close) {
  <Frame name={shape.name} figure={figure_taught_by(shape.lessons)} on.close={on.close()}>
    <Teachers lessons={shape.lessons} hue={deep_hue}/>
    <p class="aside">"It lies in the deep, and plays no part in copies or dreams."</p>
    <BringingBack shape={shape}/>
  </Frame>
}

// A shape's dialog. Any field goes beside the button that closes it.
view Frame(
  name: Str,
  figure: Figure,
  color: Int? = none,
  on.close,
  children: view(),
  field: view(),
) {
  <dialog.Dialog class="origins" aria-label="Where {name} came from" on.close={on.close()}>
    <header>
      <Glyph figure={figure} color={color}/>
      <h2>{name}</h2>
    </header>
    children()
    <footer>
      field()
      <button type="button" autofocus on.click={on.close()}>"Close"</button>
    </footer>
  </dialog.Dialog>
}

view Teachers(lessons: [Lesson], hue: Int) {
  <p>"These drawings taught it. The shape is a blend of the pieces that are marked."</p>
  <ol class="teachers">
    for i, lesson in lessons.reversed() key i { <Teacher lesson={lesson} hue={hue}/> }
  </ol>
}

view Teacher(lesson: Lesson, hue: Int) {
  memory = lesson.memory

  <li>
    <svg viewBox="0 0 1000 1000" role="img" aria-label="A drawing, with one piece marked">
      <g class="marked" style.color="hsl({hue} 95% 62%)">
        for i, stretch in lesson.fragment.stretches() key i {
          <Ink specks={stretch.specks(memory.drawing)}/>
        }
      </g>
      <g class="whole"><Strokes strokes={memory.drawing.strokes}/></g>
    </svg>
    <span class="fed-to">"Fed to “{memory.bowl_name}”"</span>
    <small>{locale.date_time(memory.fed_at)}</small>
  </li>
}
