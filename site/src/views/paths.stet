import ../rules/stroke { Fold, Stroke }
import ../rules/vector { Vector, position_of }

// The line and all its copies, as the `d` of an SVG path. With round caps, a lone point is a dot.
pub fn svg_path(line: [Vector], fold: Fold) -> Text {
  fold.copies(line).map(path => "M{path.map(coordinates).join(" ")}h0").join("")
}

pub fn stroke_path(stroke: Stroke) -> Text { svg_path(stroke.points.map(position_of), stroke.fold) }

fn coordinates(position: Vector) -> Text { "{position.x.to_fixed(1)},{position.y.to_fixed(1)}" }
