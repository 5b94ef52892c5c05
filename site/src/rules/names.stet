// The sea's own words for the shapes that it learns, and a way to keep names apart.
import ./drawing { Drawing }

const openings: List<Text> = [
  "Ama", "Bru", "Cora", "Dela", "Eli", "Fa", "Halo", "Ili", "Ke", "Lu", "Mi", "Nau", "Oo", "Pela",
  "Rhe", "Sola", "Thala", "Umi", "Ve",
]

const endings: List<Text> = ["li", "ma", "mo", "ne", "ra", "ri", "ssa", "sh", "th", "va", "wen"]

// A name that follows from the drawing, and isn't one of those in use.
pub fn coin_name(drawing: Drawing, in_use: [Text]) -> Text {
  claim not in_use.has(result)

  names = endings.flat_map(ending => openings.map(opening => opening + ending))
  free = names.filter(name => not in_use.has(name))
  free[drawing.strokes.sum(stroke => stroke.sum(speck => speck.x + speck.y)) % free.size]
}

// Adds a number to a name that's in use.
pub fn numbered(wanted: Str, in_use: [Text]) -> Text {
  claim not in_use.has(result)
  claim in_use.has(wanted) or result == wanted

  var name = copy wanted, number = 1
  while in_use.has(name) {
    number += 1
    name = "{wanted} {number}"
  }

  name
}
