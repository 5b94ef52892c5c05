// Small line pictures, in SVG.
import ../rules/drawing { Speck }
import ../rules/figure { Figure }
import ../rules/vector { Vector }
import ../scene/colors { tint_of }

pub view Lines(paths: [List<Vector>]) {
  for i, path in paths key i {
    <polyline points={path.map(point => "{point.x.round_to(2)},{point.y.round_to(2)}").join(" ")}/>
  }
}

pub view Ink(specks: [Speck], ...polyline) {
  <polyline points={specks.map(speck => "{speck.x},{speck.y}").join(" ")} .../>
}

// A shape in the color of its place in the vocabulary. With no place, it takes the text's color.
pub view Glyph(figure: Figure, slot: Int? = none) {
  <svg class="glyph" viewBox="-1.2 -1.2 2.4 2.4" aria-hidden="true">
    if slot is some(place) {
      tint = tint_of(place)
      <g style.color="hsl({tint.hue} {tint.saturation}% {tint.lightness}%)">
        <Lines paths={figure.paths()}/>
      </g>
    } else {
      <Lines paths={figure.paths()}/>
    }
  </svg>
}
