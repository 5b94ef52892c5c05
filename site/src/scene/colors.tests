import colors as css_colors
import ../rules/bowl { vocabulary_size }

// How different two tints look, by their distance in Oklab.
fn difference(one: Tint, other: Tint) -> F64 {
  [a, b] = [one, other].map(tint => {
    (css_colors.parse(tint.css(1.0)) else panic("not a color")).to_oklab()
  }) else panic("two")

  ((a.0 - b.0).powi(2) + (a.1 - b.1).powi(2) + (a.2 - b.2).powi(2)).sqrt()
}

// Two that ran together in the foam were 0.06 apart.
test "each learned pink or purple is far from every other color in a full bowl" {
  tints = List.filled_by(vocabulary_size, i => tint_of(i))
  pinks_and_purples = tints[3..].filter(tint => tint.hue >= 260 or tint.hue <= 15)
  expect pinks_and_purples.size == 4
  for tint in pinks_and_purples {
    expect tints.count(other => difference(tint, other) < 0.13) == 1
  }
}
