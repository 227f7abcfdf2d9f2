// A line that's still being drawn, and how it's tidied into a stroke.
import ./paper { Paper }
import ./stroke { Fold, Stroke, most_points }
import ./vector { Vector }

// A guide is a length of cord, which would go five times across the panel.
pub const cord_length = 500.0

// Moves shorter than this are the tremble of a hand, so a press that hardly moves is a dot.
const shortest_move = 0.8

// This is half of the way between two points, so pinning a corner twice makes only one.
const shortest_pin = 0.25

// A tidied stroke strays this many cells from the line that was drawn.
const usual_tolerance = 0.25

pub type Trace {
  pub readonly path: List<Vector>,
  cord_left: F64 = cord_length,
  is_freehand: Bool = false,

  // This much of the path, and of the cord, was settled by the last corner that was pinned.
  pinned: Size = 1,
  cord_left_at_pin: F64 = cord_length,
}
  claim 0 < @pinned <= @path.size

// All of the earlier line is still there, as far as its last pin.
spec fn keeps_pins(later: Trace, earlier: Trace) -> Bool {
  later.pinned >= earlier.pinned
    and identical(later.path[..earlier.pinned], earlier.path[..earlier.pinned])
}

pub fn Trace.new(start: Vector) -> Trace { Trace { path: [start.kept_on_panel()] } }

pub fn Trace.end(self) -> Vector { @path[@path.size - 1] }

pub fn Trace.is_out_of_cord(self) -> Bool { @cord_left < shortest_move }

pub fn Trace.extend(edit self, toward: Vector) {
  claim keeps_pins(self, old self)

  if @run_toward(toward, shortest_move) { @is_freehand = true }
}

// A corner that's pinned is meant, however near the last it is or however little the line bends.
pub fn Trace.pin(edit self, corner: Vector) {
  claim keeps_pins(self, old self) and @pinned == @path.size

  _ = @run_toward(corner, shortest_pin)
  @pinned = @path.size
  @cord_left_at_pin = @cord_left
}

// Returns false, and does nothing, if the run would be too short.
fn Trace.run_toward(edit self, toward: Vector, shortest: F64) -> Bool {
  end = @end()
  move = toward.kept_on_panel() - end
  length = min(move.length(), @cord_left)
  if length < shortest { return false }
  @path.push(end + move * (length / move.length()))
  @cord_left -= length
  true
}

// Replaces what's been drawn since the last pin with a straight run.
pub fn Trace.pull_straight(edit self, toward: Vector) {
  claim keeps_pins(self, old self)

  @path.truncate(@pinned)
  @cord_left = @cord_left_at_pin
  @extend(toward)
}

pub fn Trace.stroke(self, paper: Paper, fold: Fold) -> Stroke {
  var tolerance = usual_tolerance
  var corners = if @is_freehand { simplified(@path, tolerance) } else { copy @path }
  while corners.size > most_points {
    tolerance *= 1.5
    corners = simplified(@path, tolerance)
  }

  Stroke { paper, fold, points: corners.map(corner => corner.nearest_point()) }
}

// Leaves out the points that hardly bend the line, by the method of Douglas and Peucker.
fn simplified(path: [Vector], tolerance: F64) -> List<Vector> {
  if path.size <= 2 { return path }
  (first, last) = (path[0], path[path.size - 1])
  var farthest = 0, greatest = tolerance
  for index in 1..path.size - 1 {
    distance = path[index].away_from(first, last).length()
    if distance > greatest { (farthest, greatest) = (index, distance) }
  }

  if farthest == 0 { return [first, last] }
  simplified(path[..farthest + 1], tolerance) + simplified(path[farthest..], tolerance)[1..]
}
