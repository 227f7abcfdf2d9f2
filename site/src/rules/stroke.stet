// What the player draws, and the guide that it becomes once it has been repeated round the panel.
import ./geometry { Point, Segment, steps_across }
import ./panel { Guide }
import ./paper { Paper }
import ./repeat { Turn, mirrored, turned }

pub const most_points = 120

// The ways to repeat a stroke, as if it were cut from folded paper.
pub table Fold | label: Str         | turns: Int | is_mirrored: Bool {
  single       | "No repeat"        | 1          | false
  mirror       | "Mirror"           | 1          | true
  cross        | "Mirror both ways" | 2          | true
  three        | "Three turns"      | 3          | false
  five         | "Five turns"       | 5          | false
  six          | "Six turns"        | 6          | false
  eight        | "Eight turns"      | 8          | false
}

fn Fold.has(self, turn: Turn) -> Bool { turn.degrees * @turns % 360 == 0 }

pub data Stroke { paper: Paper, fold: Fold, points: List<Point> }
  where 1 <= points.size <= most_points and points.all(is_on_panel)

fn is_on_panel(point: Point) -> Bool {
  0 <= point.x <= steps_across and 0 <= point.y <= steps_across
}

// The copies all belong to one guide, so they share its place in the order that settles ties.
pub fn Stroke.guide(self) -> Guide {
  claim result.paper == @paper

  var segments = List<Segment>()
  for turn in Turn.all {
    if not @fold.has(turn) { continue }
    path = @points.map(point => turned(point, turn))
    segments.extend(joined(path))
    if @fold.is_mirrored { segments.extend(joined(path.map(mirrored))) }
  }

  Guide { paper: @paper, segments }
}

fn joined(points: [Point]) -> List<Segment> {
  if points is [only] { return [Segment { from: only, to: only }] }
  List.filled_by(points.size - 1, index => Segment { from: points[index], to: points[index + 1] })
}
