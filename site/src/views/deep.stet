// The last shapes to sink out of the vocabulary.
import ../rules/bowl { max_sunken }
import ../rules/lessons { Sunken, figure_taught_by }
import ../state/shelf
import ./origins { SunkenOrigins }
import ./pictures { Glyph }

pub view Deep() {
  // This is the shape itself and not its position, since another tab may change the deep.
  var opened: Sunken? = none
  live is_open = @opened is some(shape) and shelf.bowl.deep.has(shape)

  // A dialog that closed as its shape left mustn't reopen if that sinks again.
  task close_for_good {
    run while not @is_open

    @opened = none
  }

  if not shelf.bowl.deep.is_empty() {
    <h2>"Holds {shelf.bowl.deep.size} of a possible {max_sunken}"</h2>
    <ul class="sunken" aria-label="Sunken shapes, newest first">
      for i, shape in shelf.bowl.deep key i { <Card shape={shape} on.open={@opened = shape}/> }
    </ul>
  }
  <p class="aside">
    if shelf.bowl.deep.is_empty() { "The deep is empty. " }
    "A shape that's forgotten or let go sinks to here, and can be brought back. Once there are {max_sunken}, the next pushes the oldest out for good."
  </p>
  if @is_open and @opened is some(shape) {
    <SunkenOrigins shape={shape} on.close={@opened = none}/>
  }
}

view Card(shape: Sunken, on.open) {
  <li>
    <button class="plain" on.click={on.open()}>
      <Glyph figure={figure_taught_by(shape.lessons)}/>
      <span class="name">{shape.name}</span>
    </button>
  </li>
}
