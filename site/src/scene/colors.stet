// A bowl gives each of its shapes one of twelve colors, on the canvas and in the lists alike. The
// innate shapes are as pale as plain foam, so whatever the sea has learned stands out.
import ../rules/lessons { Learned }

pub data Tint { hue: Int, saturation: Int, lightness: Int }

const innate_hues = [205, 170, 250]

// Hue alone can't tell pinks from purples in the foam, so those and their neighbors differ in
// lightness too.
const learned_hues = [38, 335, 110, 266, 10, 62, 192, 305, 215]
const learned_lightnesses = [77, 77, 77, 67, 60, 77, 77, 58, 66]

pub fn tint_of(color: Int) -> Tint {
  if color < innate_hues.size {
    return Tint { hue: innate_hues[color], saturation: 70, lightness: 86 }
  }

  i = color - innate_hues.size
  Tint { hue: learned_hues[i], saturation: 92, lightness: learned_lightnesses[i] }
}

pub fn Tint.css(self, opacity: F64) -> Text {
  "hsl({@hue} {@saturation}% {@lightness}% / {opacity.round_to(3)})"
}

// A young sea is teal, and the shapes that it loves best stain it. A shape's stain comes from a
// drawing that taught it, and so is carried along when it's poured.
pub fn water_hue(learned: [Learned]) -> Int {
  var total = 182 * 150 * 150, weight = 150 * 150
  for shape in learned {
    stain = 150 + shape.lessons[0].memory.drawing.ink() * 2 / 3 % 200
    total += stain * shape.love * shape.love
    weight += shape.love * shape.love
  }

  total / weight
}
