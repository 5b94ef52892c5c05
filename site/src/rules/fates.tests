// A bowl against a plain model of keeping, letting go and bringing back, which knows only names.
import json
import ./bowl { Bowl }
import ./letters { bowl_of, dream_of, letter, letters, slot_of }

// A number picks one of the shapes that there are, in their order.
type Step = keep(u8) | stop_keeping(u8) | let_go(u8) | bring_back(u8)
type Steps = List<Step> where it.size <= 40

data Known { name: Text, love: Int, is_kept: Bool = false }
data Model { known: List<Known>, deep: List<Text>, dreams: List<List<Text>> }

fn Model.sink(edit self, name: Str) {
  @deep.insert(0, name)
  @deep.truncate(9)
  @dreams.retain(dream => not dream.has(name))
}

fn Model.bring_back(edit self, depth: Int) {
  risen = Known { name: @deep.remove(depth), love: 300 }
  if @known.size < 9 { return @known.push(risen) }
  gone = copy (@known.filter(each => not each.is_kept).min_by(each => each.love) else panic("none"))
  @known[@known.find(gone) else panic("it's there")] = risen
  @sink(gone.name)
}

fn model_of(bowl: Bowl) -> Model {
  names = ["Reed", "Swell", "Bubble"].map(name => copy name) + bowl.learned.map(shape => shape.name)
  Model {
    known: bowl.learned.map(each => Known {
      name: each.name,
      love: each.love,
      is_kept: each.is_kept,
    }),
    deep: bowl.deep.map(shape => shape.name),
    dreams: bowl.dreams.map(dream => [dream.body, dream.limb, dream.trim].map(slot => names[slot])),
  }
}

fn take_step(edit bowl: Bowl, edit model: Model, step: Step) {
  match step {
    :keep(pick) | :stop_keeping(pick) if not model.known.is_empty() => {
      (i, is_kept) = (Int(pick) % model.known.size, step is :keep(_))
      _ = bowl.set_kept(3 + i, is_kept) catch _ {}
      if not is_kept or model.known.count(each => each.is_kept) < 4 {
        model.known[i].is_kept = is_kept
      }
    }
    :let_go(pick) if not model.known.is_empty() => {
      i = Int(pick) % model.known.size
      _ = bowl.let_go(3 + i, bowl.deep.get(8)) catch _ {}
      if not model.known[i].is_kept { model.sink(model.known.remove(i).name) }
    }
    :bring_back(pick) if not model.deep.is_empty() => {
      depth = Int(pick) % model.deep.size
      _ = bowl.bring_back(depth)
      model.bring_back(depth)
    }
    else => {}
  }
}

const start: Bowl = bowl_of(
  [letter("A", 30), letter("B", 5), letter("C", 5)].list() + letters("D E F G H I"),
  deep: letters("R S T U V W X Y"),
  dreams: List.filled_by(8, i => dream_of(4 + i, i % 3, 3 + i * 5 % 9)),
)

test "a bowl agrees with the model, and its shapes keep their colors and drawings" (steps: Steps) {
  set_time_limit(120s)
  var bowl = copy start, model = model_of(start)
  for step in steps {
    colors = Map.of(bowl.learned, shape => (shape.name, bowl.colors[slot_of(bowl, shape.name)]))
    take_step(edit bowl, edit model, step)
    expect model_of(bowl) == model
    for i, shape in bowl.learned {
      if colors.get(shape.name) is some(color) { expect bowl.colors[3 + i] == color }
    }
  }

  at_first = start.deep + start.learned.map(shape => shape.sunken())
  expect (bowl.deep + bowl.learned.map(shape => shape.sunken())).all(shape => at_first.has(shape))
  expect json.try_decode<Bowl>(json.encode(bowl)) == bowl
}
