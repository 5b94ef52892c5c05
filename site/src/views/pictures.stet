// Small line pictures, in SVG.
import ../rules/drawing { Speck, Stroke }
import ../rules/figure { Figure }
import ../rules/vector { Vector }
import ../scene/colors { tint_of }

pub view Lines(paths: [List<Vector>]) {
  for i, path in paths key i {
    <polyline points={path.map(point => "{point.x.round_to(2)},{point.y.round_to(2)}").join(" ")}/>
  }
}

pub view Ink(specks: [Speck], ...polyline) {
  <polyline points={specks.map(speck => "{speck.x},{speck.y}").join(" ")} .../>
}

pub view Strokes(strokes: [Stroke]) {
  for i, stroke in strokes key i { <Ink specks={stroke}/> }
}

// A figure in one of a bowl's twelve colors.
pub view Tinted(figure: Figure, color: Int) {
  tint = tint_of(color)

  <g style.color="hsl({tint.hue} {tint.saturation}% {tint.lightness}%)">
    <Lines paths={figure.paths()}/>
  </g>
}

// A shape by itself. One that isn't in a vocabulary takes the text's color.
pub view Glyph(figure: Figure, color: Int? = none) {
  <svg class="shape-glyph" viewBox="-1.2 -1.2 2.4 2.4" aria-hidden="true">
    if color is some(own) {
      <Tinted figure={figure} color={own}/>
    } else {
      <Lines paths={figure.paths()}/>
    }
  </svg>
}

pub view SmallBowl(hue: Int) {
  <svg class="small-bowl" viewBox="0 0 32 22" width="30" aria-hidden="true">
    <path d="M2 6a14 14 0 0 0 28 0z" fill="hsl({hue} 70% 38%)"/>
    <ellipse cx="16" cy="6" rx="14" ry="3.5" fill="hsl({hue} 75% 62%)"/>
  </svg>
}
