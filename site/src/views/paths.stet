import ../rules/stroke { Fold }
import ../rules/vector { Vector }

// The line and all its copies, as the `d` of an SVG path. With round caps, a lone point is a dot.
pub fn svg_path(line: [Vector], fold: Fold) -> Text {
  fold.copies(line).map(path => "M{path.map(coordinates).join(" ")}h0").join("")
}

fn coordinates(position: Vector) -> Text { "{position.x.to_fixed(1)},{position.y.to_fixed(1)}" }
