// The scientist's notes on the open bowl: what it knows, remembers, has dreamed and has forgotten.
import icons { Icon }
import widgets/relative_time { RelativeTime }
import widgets/tabs
import ../rules/bowl { max_memories }
import ../rules/dreams { Dream }
import ../rules/lessons { Memory }
import ../rules/sculpting { figure_at }
import ../state/shelf
import ../state/stage
import ./deep { Deep }
import ./pictures { Strokes, Tinted }
import ./rubbing { RubbingOut }
import ./vocabulary { Vocabulary }

table Leaf | title: Str {
  shapes   | "Shapes"
  drawings | "Drawings"
  dreams   | "Dreams"
  deep     | "The deep"
}

pub view Notebook() {
  var leaf = Leaf.shapes

  <section class="notebook" aria-label="Notes on this bowl">
    <tabs.Tabs
      id="notes"
      aria-label="Notes"
      items={Leaf.all}
      selected={@leaf}
      on.select={@leaf = value}
    >
      view label(each) { {each.title} }
    </tabs.Tabs>
    <tabs.Panel id="notes">
      match @leaf {
        :shapes => <Vocabulary/>
        :drawings => <Drawings/>
        :dreams => <Dreams/>
        :deep => <Deep key={shelf.open_key}/>
      }
    </tabs.Panel>
    if shelf.bowl.parents is [first, second] {
      <p class="aside">"Poured from “{first}” and “{second}”."</p>
    }
  </section>
}

view Drawings() {
  if shelf.bowl.memories.is_empty() {
    <p class="aside">"This sea remembers no drawings."</p>
  } else {
    <h2>"Remembers {shelf.bowl.memories.size} of a possible {max_memories}"</h2>
    <ul class="drawings">
      for i, memory in shelf.bowl.memories key i { <Remembered memory={memory} number={i + 1}/> }
    </ul>
    <p class="aside">"Pick one to see how the sea would copy it today. That doesn't feed it."</p>
  }
  <RubbingOut key={shelf.open_key}/>
}

view Remembered(memory: Memory, number: Int) {
  <li>
    <button
      class="plain"
      aria-label="Copy drawing {number} again"
      aria-pressed={stage.showing == :copy_of(memory.drawing)}
      on.click={stage.show(:copy_of(memory.drawing))}
    >
      <svg viewBox="0 0 1000 1000" aria-hidden="true">
        <Strokes strokes={memory.drawing.strokes}/>
      </svg>
    </button>
  </li>
}

view Dreams() {
  if not shelf.bowl.dreams.is_empty() {
    <h2>"Dreamed between visits"</h2>
    <ul class="dreams">
      for i, dream in shelf.bowl.dreams key i { <Dreamed dream={dream}/> }
    </ul>
  }
  <p class="aside">
    "Leave the sea alone for ten minutes or more, and it dreams up new combinations of its shapes. They'll be here when you next open this bowl or feed it."
  </p>
  <button class="doze" on.click={stage.doze()}><Icon name={icons.moon}/>"Watch it daydream"</button>
}

view Dreamed(dream: Dream) {
  <li>
    <button
      class="plain"
      aria-pressed={stage.dream == dream}
      on.click={stage.show(:past_dream(dream))}
    >
      <svg viewBox="0 0 1000 1000" role="img" aria-label="A {dream.form.name}">
        for i, placement in dream.placements(shelf.vocabulary) key i {
          <Tinted
            figure={figure_at(shelf.vocabulary, placement)}
            color={shelf.colors[placement.slot]}
          />
        }
      </svg>
      <small><RelativeTime at={dream.dreamed_at} is_past={true}/></small>
    </button>
  </li>
}
