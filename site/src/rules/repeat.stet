// Where a point lands when it's turned about the middle of the panel, or mirrored across it.
//
// It's all in whole numbers, so a point that lands halfway between two others is seen to, and a
// rule picks its side.
import ./geometry { Point, is_on_panel, steps_across }

pub const middle = steps_across / 2

// Cosines and sines are in billionths. That's exact wherever a point can land halfway, and fine
// enough to give the nearest point everywhere else.
const billion = 1_000_000_000

// Each clockwise turn that a stroke can be repeated by.
pub table Turn | degrees: Int | cos: Int       | sin: Int {
  by_0         | 0            | 1_000_000_000  | 0
  by_45        | 45           | 707_106_781    | 707_106_781
  by_60        | 60           | 500_000_000    | 866_025_404
  by_72        | 72           | 309_016_994    | 951_056_516
  by_90        | 90           | 0              | 1_000_000_000
  by_120       | 120          | -500_000_000   | 866_025_404
  by_135       | 135          | -707_106_781   | 707_106_781
  by_144       | 144          | -809_016_994   | 587_785_252
  by_180       | 180          | -1_000_000_000 | 0
  by_216       | 216          | -809_016_994   | -587_785_252
  by_225       | 225          | -707_106_781   | -707_106_781
  by_240       | 240          | -500_000_000   | -866_025_404
  by_270       | 270          | 0              | -1_000_000_000
  by_288       | 288          | 309_016_994    | -951_056_516
  by_300       | 300          | 500_000_000    | -866_025_404
  by_315       | 315          | 707_106_781    | -707_106_781
}

// The nearest point to where this one lands. Of two that are as near, it's the one that's turned
// less far. The numbered designs rest on that choice.
pub fn turned(point: Point, turn: Turn) -> Point {
  require is_on_panel(point)
  claim never panics
  claim is_landing(result, point, turn)

  (across, down) = (point.x - middle, point.y - middle)
  (x, y) = (across * turn.cos - down * turn.sin, across * turn.sin + down * turn.cos)

  // Turning back goes right along the bottom of the panel, and down its left side.
  Point { x: middle + rounded(x, y > 0), y: middle + rounded(y, x < 0) }
}

// `found` is within half a step of the exact spot each way, and it's only as far off as that if
// it's anticlockwise of the spot.
spec fn is_landing(found: Point, point: Point, turn: Turn) -> Bool {
  x = (point.x - 100) * turn.cos - (point.y - 100) * turn.sin
  y = (point.x - 100) * turn.sin + (point.y - 100) * turn.cos
  (right, below) = ((found.x - 100) * billion - x, (found.y - 100) * billion - y)
  (2 * right.abs() < billion or (2 * right.abs() == billion and (right > 0) == (y > 0)))
    and (2 * below.abs() < billion or (2 * below.abs() == billion and (below > 0) == (x < 0)))
}

fn rounded(billionths: Int, is_half_rounded_up: Bool) -> Int {
  (billionths + billion / 2 - (if is_half_rounded_up { 0 } else { 1 })).floor_div(billion)
}

pub fn mirrored(point: Point) -> Point {
  claim result.x - 100 == 100 - point.x and result.y == point.y

  Point { x: steps_across - point.x, y: point.y }
}

// Rounding favors no side of the panel: turning a point that's a quarter of the way round gives a
// point that's a quarter of the way round.
pub proof fn favors_no_side(point: Point, turn: Turn) {
  require is_on_panel(point)

  spec found = turned(point, turn)
  claim turned(Point { x: 200 - point.y, y: point.x }, turn)
    == Point { x: 200 - found.y, y: found.x }
}
