// Small line pictures, in SVG.
import ../rules/drawing { Speck }
import ../rules/vector { Vector }

pub view Lines(paths: [List<Vector>]) {
  for i, path in paths key i {
    <polyline points={path.map(point => "{point.x.round_to(2)},{point.y.round_to(2)}").join(" ")}/>
  }
}

pub view Ink(specks: [Speck], ...polyline) {
  <polyline points={specks.map(speck => "{speck.x},{speck.y}").join(" ")} .../>
}
