import ./geometry { Cell, Coordinate, Point, Segment }
import ./panel { Guide, Panel }
import ./paper { Paper }
import ./stroke { Fold, Stroke }
import ./trace { Trace }
import ./vector { position_of, xy }

pub fn at(x: Coordinate, y: Coordinate) -> Point { Point { x, y } }

pub fn cell(column: Int, row: Int) -> Cell { row * 100 + column }

pub fn line(paper: Paper, from: Point, to: Point) -> Guide {
  Guide { paper, segments: [Segment { from, to }] }
}

pub fn dot(paper: Paper, point: Point) -> Guide { line(paper, point, point) }

// A guide down the middle of a column of cells.
pub fn upright(paper: Paper, column: Int) -> Guide {
  line(paper, at(2 * column + 1, 0), at(2 * column + 1, 200))
}

pub fn panel_of(guides: [Guide]) -> Panel {
  var panel = Panel()
  panel.set_guides(guides)
  panel
}

// The line that the keys draw through these corners.
pub fn pinned(corners: [Point]) -> Trace {
  var trace = Trace(position_of(corners[0]))
  for corner in corners[1..] { trace.pin(position_of(corner)) }
  trace
}

// These corners are in cells.
pub fn through(corners: [(F64, F64)], paper: Paper = :red, fold: Fold = :single) -> Stroke {
  Stroke { paper, fold, points: corners.map(((x, y)) => xy(x, y).nearest_point()) }
}

// It touches every edge, and is just 500 cells long.
pub fn spiral() -> Stroke {
  through([(0, 0), (100, 0), (100, 100), (0, 100), (0, 10), (90, 10), (90, 30)])
}
