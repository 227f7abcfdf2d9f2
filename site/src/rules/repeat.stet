// Where a point lands when it's turned about the middle of the panel, or mirrored across it.
//
// It's all in whole numbers, so a point that lands halfway between two others is seen to, and a
// rule picks its side.
import ./geometry { Point, steps_across }

const middle = steps_across / 2

// Cosines and sines are in billionths. That's exact wherever a point can land halfway, and fine
// enough to give the nearest point everywhere else.
const billion = 1_000_000_000

// Each clockwise turn that a stroke can be repeated by.
pub table Turn | degrees: Int | cos: Int       | sin: Int {
  by_0         | 0            | 1_000_000_000  | 0
  by_45        | 45           | 707_106_781    | 707_106_781
  by_60        | 60           | 500_000_000    | 866_025_404
  by_72        | 72           | 309_016_994    | 951_056_516
  by_90        | 90           | 0              | 1_000_000_000
  by_120       | 120          | -500_000_000   | 866_025_404
  by_135       | 135          | -707_106_781   | 707_106_781
  by_144       | 144          | -809_016_994   | 587_785_252
  by_180       | 180          | -1_000_000_000 | 0
  by_216       | 216          | -809_016_994   | -587_785_252
  by_225       | 225          | -707_106_781   | -707_106_781
  by_240       | 240          | -500_000_000   | -866_025_404
  by_270       | 270          | 0              | -1_000_000_000
  by_288       | 288          | 309_016_994    | -951_056_516
  by_300       | 300          | 500_000_000    | -866_025_404
  by_315       | 315          | 707_106_781    | -707_106_781
}

// The nearest point to where this one lands. Of two that are as near, it's the one that's turned
// less far. The numbered designs rest on that choice.
pub fn turned(point: Point, turn: Turn) -> Point {
  require 0 <= point.x <= steps_across and 0 <= point.y <= steps_across

  (across, down) = (point.x - middle, point.y - middle)
  (x, y) = (across * turn.cos - down * turn.sin, across * turn.sin + down * turn.cos)

  // Turning back goes right along the bottom of the panel, and down its left side.
  Point { x: middle + rounded(x, y > 0), y: middle + rounded(y, x < 0) }
}

fn rounded(billionths: Int, is_half_rounded_up: Bool) -> Int {
  (billionths + billion / 2 - (if is_half_rounded_up { 0 } else { 1 })).floor_div(billion)
}

pub fn mirrored(point: Point) -> Point { Point { x: steps_across - point.x, y: point.y } }
