// How a shape joins the vocabulary, and which sinks to make room for it.
part of bowl

// Where a shape has joined the vocabulary, the name of any that sank to make room, and the name of
// any that this pushed out of the deep.
pub data Growth { slot: Int, forgotten: Text?, lost: Text? = none }

// Gives a place to a shape that's been learned or brought back. In a full vocabulary it takes that
// of the next to go, which sinks. The dreams of that one fade.
fn Bowl.admit(edit self, shape: Learned) -> Growth {
  require not shape.is_kept

  slot = @next_to_go() else {
    @learned.push(shape)
    return Growth { slot: innate_count + @learned.size - 1, forgotten: none }
  }

  @dreams.retain(dream => not dream.uses(slot))
  forgotten = replace(edit @learned[slot - innate_count], shape)
  lost = @deep.get(max_sunken - 1).map(oldest => copy oldest.name)
  @sink(forgotten)
  Growth { slot, forgotten: forgotten.name, lost }
}

// The place of the shape that a full bowl would forget, if love stayed as it is.
pub fn Bowl.next_to_go(self) -> Int? {
  claim (result is none) == (@learned.size < max_learned)
  claim if result is some(slot) {
    spec gone = slot - innate_count
    0 <= gone < max_learned
      and not @learned[gone].is_kept
      and every i, shape in @learned { i == gone or outlasts(shape, i, @learned[gone].love, gone) }
  }

  if @learned.size < max_learned { return none }
  innate_count + (least_loved_unkept(@learned) else panic("a full bowl can't keep every shape"))
}

// The shape at this position stays longer than an unkept one with that love and position would.
spec fn outlasts(shape: Learned, position: Int, other_love: Int, other_position: Int) -> Bool {
  shape.is_kept
    or shape.love > other_love
    or (shape.love == other_love and position > other_position)
}

fn least_loved_unkept(shapes: [Learned]) -> Int? {
  var least: Int? = none
  for i, shape in shapes {
    if shape.is_kept { continue }
    if least is some(best) and shapes[best].love <= shape.love { continue }
    least = i
  }

  least
}

fn Bowl.sink(edit self, shape: Learned) {
  claim @deep == with_newest(shape, old @deep)

  @deep.insert(0, shape.sunken())
  @deep.truncate(max_sunken)
}

// The deep once this shape has sunk. A tenth pushes the oldest out.
spec fn with_newest(shape: Learned, deep: [Sunken]) -> [Sunken] {
  [shape.sunken()] + deep[..min(deep.size, 8)]
}
