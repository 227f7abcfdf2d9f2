import ./geometry { Cell, Coordinate, Point, Segment }
import ./panel { Guide, Panel }
import ./paper { Paper }
import ./trace { Trace }
import ./vector { position_of }

pub fn at(x: Coordinate, y: Coordinate) -> Point { Point { x, y } }

pub fn cell(column: Int, row: Int) -> Cell { row * 100 + column }

pub fn line(paper: Paper, from: Point, to: Point) -> Guide {
  Guide { paper, segments: [Segment { from, to }] }
}

pub fn dot(paper: Paper, point: Point) -> Guide { line(paper, point, point) }

// A guide down the middle of a column of cells.
pub fn upright(paper: Paper, column: Int) -> Guide {
  line(paper, at(2 * column + 1, 0), at(2 * column + 1, 200))
}

pub fn panel_of(guides: [Guide]) -> Panel {
  var panel = Panel()
  panel.set_guides(guides)
  panel
}

// The line that the keys draw through these corners.
pub fn pinned(corners: [Point]) -> Trace {
  var trace = Trace(position_of(corners[0]))
  for corner in corners[1..] { trace.pin(position_of(corner)) }
  trace
}
