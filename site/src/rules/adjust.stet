// The ways to adjust a stroke: moving all of it, bending it by a handle, and resizing it.
import ./geometry { Point, is_on_panel, steps_across, steps_per_cell }
import ./repeat { middle }
import ./stroke { Stroke, most_points }
import ./trace { cord_length }
import ./vector { Vector, position_of }

// A run needs this many steps to have a handle midway.
const shortest_handled_run = 10 * steps_per_cell

// Lengths are sums of square roots, so two that are the same can differ by their rounding.
const rounding_error = 1e-9

// Moves by so many steps, or as far as the edge allows.
pub fn moved(stroke: Stroke, across: Int, down: Int) -> Stroke {
  claim result.paper == stroke.paper and result.fold == stroke.fold
  claim has_shape_of(result, stroke)
  claim goes_until_edge(stroke.points.map(it => it.x), result.points.map(it => it.x), across)
  claim goes_until_edge(stroke.points.map(it => it.y), result.points.map(it => it.y), down)

  x = stopped_at_edge(across, stroke.points.map(it => it.x))
  y = stopped_at_edge(down, stroke.points.map(it => it.y))
  Stroke { ..stroke, points: stroke.points.map(point => Point { x: point.x + x, y: point.y + y }) }
}

fn stopped_at_edge(steps: Int, places: [Int]) -> Int {
  (some(least), some(most)) = (places.min(), places.max()) else panic("a stroke has a corner")
  steps.clamp(-least, steps_across - most)
}

// Every corner lies the same way from the first.
pub spec fn has_shape_of(after: Stroke, before: Stroke) -> Bool {
  after.points.size == before.points.size and every index, point in after.points {
    point.x - after.points[0].x == before.points[index].x - before.points[0].x
      and point.y - after.points[0].y == before.points[index].y - before.points[0].y
  }
}

// The corners go as far as they were asked to, unless one of them reaches the edge on the way.
spec fn goes_until_edge(before: [Int], after: [Int], asked: Int) -> Bool {
  gone = after[0] - before[0]
  gone == asked or (0 <= gone < asked and after.has(200)) or (asked < gone <= 0 and after.has(0))
}

// A midway handle has the number of the corner before it.
pub type Handle = corner(Size) | midway(Size)

pub fn Handle.is_on(self, stroke: Stroke) -> Bool {
  points = stroke.points
  match self {
    :corner(index) => index < points.size
    :midway(index) => index + 1 < points.size and is_long(points[index], points[index + 1])
  }
}

fn is_long(from: Point, to: Point) -> Bool {
  (across, down) = (to.x - from.x, to.y - from.y)
  across * across + down * down >= shortest_handled_run * shortest_handled_run
}

// They're in order from the stroke's start.
pub fn handles_of(stroke: Stroke) -> List<Handle> {
  var handles = List<Handle>()
  for index in 0..stroke.points.size {
    handles.push(:corner(index))
    if Handle.midway(index).is_on(stroke) { handles.push(:midway(index)) }
  }

  handles
}

pub fn Handle.position_on(self, stroke: Stroke) -> Vector {
  points = stroke.points
  match self {
    :corner(index) => position_of(points[index])
    :midway(index) => (position_of(points[index]) + position_of(points[index + 1])) / 2.0
  }
}

// Why a stroke can't be bent, or made larger.
pub type Refusal = too_many_corners | too_long | off_panel

pub fn bent(stroke: Stroke, handle: Handle, to: Point) -> Stroke fails Refusal {
  require handle.is_on(stroke) and is_on_panel(to)

  // It moves or makes one corner, and changes nothing else.
  claim if succeeds { result.paper == stroke.paper and result.fold == stroke.fold }
  claim if succeeds {
    result.points == match handle {
      :corner(index) => stroke.points[..index] + [to] + stroke.points[index + 1..]
      :midway(index) => stroke.points[..index + 1] + [to] + stroke.points[index + 1..]
    }
  }

  var points = copy stroke.points
  match handle {
    :corner(index) => points[index] = to
    :midway(index) => points.insert(index + 1, to)
  }

  if points.size > most_points { fail Refusal.too_many_corners }
  if is_overstretched(stroke, points) { fail Refusal.too_long }
  Stroke { ..stroke, points }
}

// It's all or nothing, since `smaller` couldn't restore a corner that had stopped at the edge.
pub fn larger(stroke: Stroke) -> Stroke fails Refusal {
  claim never panics
  claim if succeeds { is_scaled(result, stroke, 21, 20) }

  // The edge stops it just when a corner is within two cells of one.
  spec has_room = every point in stroke.points { 5 <= point.x <= 195 and 5 <= point.y <= 195 }
  claim has_room == not (fails Refusal.off_panel)

  points = stroke.points.map(point => scaled(point, 21, 20))
  if not points.all(is_on_panel) { fail Refusal.off_panel }
  if is_overstretched(stroke, points) { fail Refusal.too_long }
  Stroke { ..stroke, points }
}

pub fn smaller(stroke: Stroke) -> Stroke {
  claim never panics
  claim is_scaled(result, stroke, 20, 21)

  // No run gets longer, across or down, so the cord always reaches.
  claim every end in 1..result.points.size {
    spec (from, to) = (stroke.points[end - 1], stroke.points[end])
    (result.points[end].x - result.points[end - 1].x).abs() <= (to.x - from.x).abs()
      and (result.points[end].y - result.points[end - 1].y).abs() <= (to.y - from.y).abs()
  }

  Stroke { ..stroke, points: stroke.points.map(point => scaled(point, 20, 21)) }
}

pub proof fn smaller_restores(stroke: Stroke) {
  claim if larger(stroke) returns grown { smaller(grown) == stroke }
}

// To `top / bottom` of its distance from the middle. It's in whole numbers, so halfway is seen to
// be.
fn scaled(point: Point, top: Int, bottom: Int) -> Point {
  Point { x: scaled_place(point.x, top, bottom), y: scaled_place(point.y, top, bottom) }
}

fn scaled_place(place: Int, top: Int, bottom: Int) -> Int {
  distance = (2 * (place - middle).abs() * top + bottom) / (2 * bottom)
  if place < middle { middle - distance } else { middle + distance }
}

// It has the same paper and repeat, and each corner in its turn.
spec fn is_scaled(after: Stroke, before: Stroke, top: Int, bottom: Int) -> Bool {
  after.paper == before.paper
    and after.fold == before.fold
    and after.points.size == before.points.size
    and every index, point in before.points {
      is_rounded(after.points[index].x - 100, (point.x - 100) * top, bottom)
        and is_rounded(after.points[index].y - 100, (point.y - 100) * top, bottom)
    }
}

// `found` is within half of `top / bottom`, and it's only as far off as that if it's farther
// from 0.
spec fn is_rounded(found: Int, top: Int, bottom: Int) -> Bool {
  error = (found * bottom - top).abs()
  2 * error < bottom or (2 * error == bottom and (found * bottom).abs() > top.abs())
}

// A stroke can be a little longer than the cord already, since its corners were rounded.
fn is_overstretched(stroke: Stroke, points: [Point]) -> Bool {
  length_of(points) > max(cord_length, length_of(stroke.points)) + rounding_error
}

fn length_of(points: [Point]) -> F64 {
  var length = 0.0
  for end in 1..points.size {
    length += (position_of(points[end]) - position_of(points[end - 1])).length()
  }

  length
}
