// The sea's own words for the shapes that it learns.
import ./drawing { Drawing }

const openings: List<Text> = [
  "Ama", "Bru", "Cora", "Dela", "Eli", "Fa", "Halo", "Ili", "Ke", "Lu", "Mi", "Nau", "Oo", "Pela",
  "Rhe", "Sola", "Thala", "Umi", "Ve",
]

const endings: List<Text> = ["li", "ma", "mo", "ne", "ra", "ri", "ssa", "sh", "th", "va", "wen"]

// A name that follows from the drawing, and isn't one of those in use.
pub fn coin_name(drawing: Drawing, in_use: [Text]) -> Text {
  names = endings.flat_map(ending => openings.map(opening => opening + ending))
  free = names.filter(name => not in_use.has(name))
  free[drawing.strokes.sum(stroke => stroke.sum(speck => speck.x + speck.y)) % free.size]
}
