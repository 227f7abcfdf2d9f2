// Points, segments and the exact distance between them.
//
// Everything here is in whole numbers. Two guides that are equally far from a cell then compare as
// equal, where rounding would have picked one of them by accident.
part geometry_lemmas

// The panel is this many cells wide, and as many high.
pub const cells_across = 100
pub const cell_count = cells_across * cells_across

// Points are measured in steps of half a cell, so that the middle of each cell is a point.
pub const steps_per_cell = 2
pub const steps_across = cells_across * steps_per_cell

// A guide that's turned about the middle of the panel can stick out this far past an edge.
pub const overhang = 42

// Cells are numbered row by row, from the top left corner.
pub type Cell = Int where 0 <= it < cell_count
pub type Coordinate = Int where -overhang <= it <= steps_across + overhang

pub data Point { x: Coordinate, y: Coordinate }

pub fn is_on_panel(point: Point) -> Bool {
  0 <= point.x <= steps_across and 0 <= point.y <= steps_across
}

// A segment whose ends are the same point is a dot.
pub data Segment { from: Point, to: Point }

// The square of a distance, as a fraction. The bounds are the most that any points can give, and
// they keep the products in `is_less` small enough for JavaScript's own numbers.
pub data Gap { top: GapTop, bottom: GapBottom }

const widest = steps_across + 2 * overhang
const longest_squared = 2 * widest * widest

pub type GapTop = Int where 0 <= it <= longest_squared * longest_squared
pub type GapBottom = Int where 1 <= it <= longest_squared

pub fn Gap.is_less(self, other: Gap) -> Bool { @top * other.bottom < other.top * @bottom }

pub fn middle_of(cell: Cell) -> Point {
  Point { x: cell % cells_across * steps_per_cell + 1, y: cell / cells_across * steps_per_cell + 1 }
}

// How far the point is from the closest spot on the segment.
pub fn gap(point: Point, segment: Segment) -> Gap {
  claim never panics

  (run, rise) = (segment.to.x - segment.from.x, segment.to.y - segment.from.y)
  (across, down) = (point.x - segment.from.x, point.y - segment.from.y)
  length_squared = run * run + rise * rise
  along = across * run + down * rise
  if along <= 0 { return gap_between(point, segment.from) }
  if along >= length_squared { return gap_between(point, segment.to) }

  aside = across * rise - down * run
  proof square_is_bounded(aside, longest_squared)
  Gap { top: aside * aside, bottom: length_squared }
}

fn gap_between(a: Point, b: Point) -> Gap {
  (across, down) = (a.x - b.x, a.y - b.y)
  Gap { top: across * across + down * down, bottom: 1 }
}
