// The two ways to adjust a stroke: moving all of it, and bending it by a handle.
import ./geometry { Point, is_on_panel, steps_across, steps_per_cell }
import ./stroke { Stroke, most_points }
import ./trace { cord_length }
import ./vector { Vector, position_of }

// A run needs this many steps to have a handle midway.
const shortest_handled_run = 10 * steps_per_cell

// Lengths are sums of square roots, so two that are the same can differ by their rounding.
const rounding_error = 1e-9

// Moves by so many steps, or as far as the edge allows.
pub fn moved(stroke: Stroke, across: Int, down: Int) -> Stroke {
  claim result.paper == stroke.paper and result.fold == stroke.fold
  claim has_shape_of(result, stroke)
  claim goes_until_edge(stroke.points.map(it => it.x), result.points.map(it => it.x), across)
  claim goes_until_edge(stroke.points.map(it => it.y), result.points.map(it => it.y), down)

  x = stopped_at_edge(across, stroke.points.map(it => it.x))
  y = stopped_at_edge(down, stroke.points.map(it => it.y))
  Stroke { ..stroke, points: stroke.points.map(point => Point { x: point.x + x, y: point.y + y }) }
}

fn stopped_at_edge(steps: Int, places: [Int]) -> Int {
  (some(least), some(most)) = (places.min(), places.max()) else panic("a stroke has a corner")
  steps.clamp(-least, steps_across - most)
}

// Every corner lies the same way from the first.
pub spec fn has_shape_of(after: Stroke, before: Stroke) -> Bool {
  after.points.size == before.points.size and every index, point in after.points {
    point.x - after.points[0].x == before.points[index].x - before.points[0].x
      and point.y - after.points[0].y == before.points[index].y - before.points[0].y
  }
}

// The corners go as far as they were asked to, unless one of them reaches the edge on the way.
spec fn goes_until_edge(before: [Int], after: [Int], asked: Int) -> Bool {
  gone = after[0] - before[0]
  gone == asked or (0 <= gone < asked and after.has(200)) or (asked < gone <= 0 and after.has(0))
}

// A midway handle has the number of the corner before it.
pub type Handle = corner(Size) | midway(Size)

pub fn Handle.is_on(self, stroke: Stroke) -> Bool {
  points = stroke.points
  match self {
    :corner(index) => index < points.size
    :midway(index) => index + 1 < points.size and is_long(points[index], points[index + 1])
  }
}

fn is_long(from: Point, to: Point) -> Bool {
  (across, down) = (to.x - from.x, to.y - from.y)
  across * across + down * down >= shortest_handled_run * shortest_handled_run
}

// They're in order from the stroke's start.
pub fn handles_of(stroke: Stroke) -> List<Handle> {
  var handles = List<Handle>()
  for index in 0..stroke.points.size {
    handles.push(:corner(index))
    if Handle.midway(index).is_on(stroke) { handles.push(:midway(index)) }
  }

  handles
}

pub fn Handle.position_on(self, stroke: Stroke) -> Vector {
  points = stroke.points
  match self {
    :corner(index) => position_of(points[index])
    :midway(index) => (position_of(points[index]) + position_of(points[index + 1])) / 2.0
  }
}

// Why a bend can't be made.
pub type Refusal = too_many_corners | too_long

pub fn bent(stroke: Stroke, handle: Handle, to: Point) -> Stroke fails Refusal {
  require handle.is_on(stroke) and is_on_panel(to)

  // It moves or makes one corner, and changes nothing else.
  claim if succeeds { result.paper == stroke.paper and result.fold == stroke.fold }
  claim if succeeds {
    result.points == match handle {
      :corner(index) => stroke.points[..index] + [to] + stroke.points[index + 1..]
      :midway(index) => stroke.points[..index + 1] + [to] + stroke.points[index + 1..]
    }
  }

  var points = copy stroke.points
  match handle {
    :corner(index) => points[index] = to
    :midway(index) => points.insert(index + 1, to)
  }

  if points.size > most_points { fail Refusal.too_many_corners }

  // A stroke can be a little longer than the cord already, since its corners were rounded.
  longest = max(cord_length, length_of(stroke.points))
  if length_of(points) > longest + rounding_error { fail Refusal.too_long }
  Stroke { ..stroke, points }
}

fn length_of(points: [Point]) -> F64 {
  var length = 0.0
  for end in 1..points.size {
    length += (position_of(points[end]) - position_of(points[end - 1])).length()
  }

  length
}
