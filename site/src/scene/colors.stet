// Each place in the vocabulary has a color, on the canvas and in the lists alike. The innate shapes
// are as pale as plain foam, so whatever the sea has learned stands out.
import ../rules/lessons { Learned }

pub data Tint { hue: Int, saturation: Int, lightness: Int }

const innate_hues = [205, 170, 250]
const learned_hues = [38, 335, 110, 280, 12, 62, 192, 305, 225]

pub fn tint_of(slot: Int) -> Tint {
  if slot < innate_hues.size {
    return Tint { hue: innate_hues[slot], saturation: 70, lightness: 86 }
  }

  Tint { hue: learned_hues[slot - innate_hues.size], saturation: 92, lightness: 77 }
}

pub fn Tint.css(self, opacity: F64) -> Text {
  "hsl({@hue} {@saturation}% {@lightness}% / {opacity.round_to(3)})"
}

// A young sea is teal. Each shape that it learns stains it a little, by a color that comes from the
// drawing that taught it, so a poured bowl's color lies between those of its parents.
pub fn water_hue(learned: [Learned]) -> Int {
  stains = learned.map(shape => 190 + shape.lessons[0].memory.drawing.ink() * 5 / 4 % 150)
  (182 + stains.sum()) / (1 + stains.size)
}
