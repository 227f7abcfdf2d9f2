part of geometry

proof fn square_is_bounded(number: Int, bound: Int) {
  require -bound <= number <= bound
  claim 0 <= number * number <= bound * bound
}

// The spot that's `part / whole` of the way along the segment is this far from the point, once the
// distance has been multiplied by `whole` and squared.
pub spec fn scaled_distance(point: Point, segment: Segment, part: Int, whole: Int) -> Int {
  across = whole * (point.x - segment.from.x) - part * (segment.to.x - segment.from.x)
  down = whole * (point.y - segment.from.y) - part * (segment.to.y - segment.from.y)
  across * across + down * down
}

// The panel's claims all measure with `gap`, so this lemma and the next show that it's the true
// distance. No spot on the segment is nearer than it says.
pub proof fn nothing_is_nearer(point: Point, segment: Segment, part: Int, whole: Int) {
  require 0 <= part <= whole

  spec found = gap(point, segment)
  claim found.top * whole * whole <= scaled_distance(point, segment, part, whole) * found.bottom

  (run, rise) = (segment.to.x - segment.from.x, segment.to.y - segment.from.y)
  (across, down) = (point.x - segment.from.x, point.y - segment.from.y)
  length_squared = run * run + rise * rise
  along = across * run + down * rise
  distance = scaled_distance(point, segment, part, whole)
  if along <= 0 {
    past_the_start(across, down, run, rise, part, whole)
  } else if along >= length_squared {
    past_the_start(across - run, down - rise, -run, -rise, whole - part, whole)
  } else {
    beside(across, down, run, rise, part, whole)
  }
}

// A point that's behind the start of a segment only gets farther from spots along it.
proof fn past_the_start(x: Int, y: Int, run: Int, rise: Int, part: Int, whole: Int) {
  require 0 <= part <= whole and x * run + y * rise <= 0

  spec across = whole * x - part * run
  spec down = whole * y - part * rise
  claim (x * x + y * y) * whole * whole <= across * across + down * down
}

// No spot on a line is nearer than the distance square to it.
proof fn beside(x: Int, y: Int, run: Int, rise: Int, part: Int, whole: Int) {
  spec across = whole * x - part * run
  spec down = whole * y - part * rise
  spec aside = x * rise - y * run
  claim aside * aside * whole * whole <= (across * across + down * down) * (run * run + rise * rise)
}

// Some spot on the segment is exactly as near as `gap` says.
pub proof fn something_is_as_near(point: Point, segment: Segment) {
  spec found = gap(point, segment)
  spec run = segment.to.x - segment.from.x
  spec rise = segment.to.y - segment.from.y
  spec across = point.x - segment.from.x
  spec down = point.y - segment.from.y
  spec part = (across * run + down * rise).clamp(0, found.bottom)
  claim found.top * found.bottom == scaled_distance(point, segment, part, found.bottom)

  if 0 < across * run + down * rise < run * run + rise * rise {
    at_the_foot(across, down, run, rise, part, found.bottom)
  }
}

// The foot of the perpendicular is at just that distance.
proof fn at_the_foot(x: Int, y: Int, run: Int, rise: Int, part: Int, whole: Int) {
  require part == x * run + y * rise and whole == run * run + rise * rise

  spec across = whole * x - part * run
  spec down = whole * y - part * rise
  spec aside = x * rise - y * run
  claim aside * aside * whole == across * across + down * down
}

// The cell in each column and row has its middle half a cell in from its top left corner.
pub proof fn cells_go_row_by_row(column: Int, row: Int) {
  require 0 <= column < 100 and 0 <= row < 100
  claim middle_of(100 * row + column) == Point { x: 2 * column + 1, y: 2 * row + 1 }
}
