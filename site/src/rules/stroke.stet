// What the player draws, and the guide that it becomes once it has been repeated round the panel.
import ./geometry { Point, Segment, is_on_panel }
import ./panel { Guide }
import ./paper { Paper }
import ./repeat { Turn, mirrored, turned }

part stroke_lemmas

pub const most_points = 120

// The ways to repeat a stroke, as if it were cut from folded paper.
pub table Fold | label: Str         | turns: Int | is_mirrored: Bool {
  single       | "No repeat"        | 1          | false
  mirror       | "Mirror"           | 1          | true
  cross        | "Mirror both ways" | 2          | true
  three        | "Three turns"      | 3          | false
  five         | "Five turns"       | 5          | false
  six          | "Six turns"        | 6          | false
  eight        | "Eight turns"      | 8          | false
}

pub fn Fold.has(self, turn: Turn) -> Bool { turn.degrees * @turns % 360 == 0 }

pub data Stroke { paper: Paper, fold: Fold, points: List<Point> }
  where 1 <= points.size <= most_points and points.all(is_on_panel)

// The copies all belong to one guide, so they share its place in the order that settles ties.
pub fn Stroke.guide(self) -> Guide {
  claim never panics
  claim result.paper == @paper

  // It has every repeat of every run of the stroke, and nothing else.
  claim every turn: Turn {
    if @fold.has(turn) { has_repeats(result.segments, self, turn) }
  }

  claim every segment in result.segments { is_repeat(self, segment) }

  var segments = List<Segment>()
  for index, turn in Turn.all {
    invariant every done in Turn.all[..index] {
      if @fold.has(done) { has_repeats(segments, self, done) }
    }

    if @fold.has(turn) { segments.extend(@repeats(turn)) }
  }

  Guide { paper: @paper, segments }
}

// The stroke after one turn, and then its mirror image if it has one.
fn Stroke.repeats(self, turn: Turn) -> List<Segment> {
  claim has_repeats(result, self, turn)
  claim every segment in result { is_repeat_by(self, turn, segment) }

  path = @points.map(point => turned(point, turn))
  if @fold.is_mirrored { joined(path) + joined(path.map(mirrored)) } else { joined(path) }
}

pub fn joined(points: [Point]) -> List<Segment> {
  if points is [only] { return [Segment { from: only, to: only }] }
  List.filled_by(points.size - 1, index => Segment { from: points[index], to: points[index + 1] })
}
