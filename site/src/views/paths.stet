import math { tau }
import ../rules/stroke { Fold, Stroke }
import ../rules/vector { Vector, center, position_of, xy }

// The line and all its copies, as the `d` of an SVG path. With round caps, a lone point is a dot.
pub fn svg_path(line: [Vector], fold: Fold) -> Text {
  copies(line, fold).map(path => "M{path.map(coordinates).join(" ")}h0").join("")
}

pub fn stroke_path(stroke: Stroke) -> Text { svg_path(stroke.points.map(position_of), stroke.fold) }

// A line that's still being drawn isn't on the grid yet, so unlike a guide's, these aren't rounded.
fn copies(line: [Vector], fold: Fold) -> List<List<Vector>> {
  var paths = List<List<Vector>>()
  for turn in 0..fold.turns {
    angle = tau * F64(turn) / F64(fold.turns)
    turned = line.map(position => (position - center).turned(angle))
    paths.push(turned.map(offset => center + offset))
    if fold.is_mirrored {
      paths.push(turned.map(offset => center + xy(-offset.x, offset.y)))
    }
  }

  paths
}

fn coordinates(position: Vector) -> Text { "{position.x.to_fixed(1)},{position.y.to_fixed(1)}" }
