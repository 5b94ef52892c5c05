import ./samples { noon, raised_on }
import ./shapes { innate_shapes }

test "a dream combines different shapes of the vocabulary, and stays on the sheet" {
  vocabulary = raised_on([:fish], 4).vocabulary()
  for seed in 0..60 {
    dream = dream_up(vocabulary, u32(seed), noon)
    placements = dream.placements(vocabulary)
    expect Set.of(placements.map(each => each.slot)) == Set.of([dream.body, dream.limb, dream.trim])
    expect dream.body != dream.limb

    points = placements.flat_map(each => figure_at(vocabulary, each).points())
    expect points.all(point => 59.0 < point.x < 941.0 and 59.0 < point.y < 941.0)
  }
}

test "a loved shape is dreamed of the most, and every form comes up" {
  var vocabulary = innate_shapes()
  vocabulary[1].love = 900
  dreams = List.filled_by(100, seed => dream_up(vocabulary, u32(seed), noon))
  expect dreams.count(dream => dream.body == 1) > 75
  expect Form.all.all(form => dreams.any(dream => dream.form == form))
}
