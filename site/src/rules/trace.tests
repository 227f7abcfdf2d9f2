import ./geometry { Point }
import ./helpers { at, pinned }
import ./vector { center, position_of, xy }

fn traced(path: [Vector]) -> Trace {
  var trace = Trace(path[0])
  for position in path[1..] { trace.extend(position) }
  trace
}

fn points_of(trace: Trace) -> List<Point> { trace.stroke(:red, :single).points }

test "a press that only trembles is a dot" {
  expect points_of(traced([xy(10, 20), xy(10.3, 20.2), xy(9.8, 19.9)])) == [at(20, 40)]
}

test "a straight run keeps only its ends, and a corner is kept" {
  trace = traced([xy(0, 0), xy(10, 0.1), xy(20, 0), xy(20, 15), xy(20, 30)])
  expect points_of(trace) == [at(0, 0), at(40, 0), at(40, 60)]
}

test "a line that doubles back keeps its far end" {
  expect points_of(traced([xy(10, 5), xy(60, 5), xy(20, 5)]))
    == [at(20, 10), at(120, 10), at(40, 10)]
}

test "a pointer that leaves the panel draws along its edge" {
  expect points_of(traced([xy(-5, 10), xy(-80, 300)])) == [at(0, 20), at(0, 200)]
}

test "a line can be pulled straight" {
  var trace = traced([xy(10, 10), xy(50, 90), xy(70, 20)])
  trace.pull_straight(xy(80, 10))
  expect points_of(trace) == [at(20, 20), at(160, 20)]
}

test "the cord runs out after 500 cells" {
  trace =
    traced([xy(0, 0), xy(90, 0), xy(0, 0), xy(90, 0), xy(0, 0), xy(90, 0), xy(0, 0), xy(0, 90)])
  expect trace.is_out_of_cord()
  expect trace.path.last() == xy(40, 0)
}

test "a loop stays round" {
  circle = List.filled_by(121, step => center + xy(30, 0).turned(F64(step) * 3.0.to_radians()))
  corners = points_of(traced(circle)).map(position_of)
  expect 20 <= corners.size <= 40
  expect corners.all(corner => (corner - center).length().is_near(30.0, 0.4))
}

test "the tightest scribble still makes a stroke" {
  zigzag = List.filled_by(600, step => xy(F64(step) / 6.0, F64(step % 2)))
  expect 2 <= points_of(traced(zigzag)).size <= most_points
}

test "any moves make a stroke" (start: (i8, i8), moves: List<(i8, i8)>) {
  trace = traced(([start] + moves).map(((x, y)) => xy(F64(x), F64(y))))
  expect points_of(trace)[0] == at(2 * Int(start.0).clamp(0, 100), 2 * Int(start.1).clamp(0, 100))
}

type Drag = List<(u8, u8)> where 1 <= it.size <= 12

test "a stroke follows its drag closely, from one end to the other" (drag: Drag) {
  // These stay within 32 cells of the corner, so no drag runs out of cord.
  path = drag.map(((x, y)) => xy(F64(x), F64(y)) / 8.0)
  corners = points_of(traced(path)).map(position_of)

  // Rounding moves a corner by under 0.36 of a cell, tidying by 0.25, and a tremble is under 0.8.
  expect (corners[0] - path[0]).length() < 0.36
  expect (corners[corners.size - 1] - path[path.size - 1]).length() < 1.16
  for corner in corners { expect path.any(spot => (spot - corner).length() < 0.36) }
  for spot in traced(path).path { expect distance_to(corners, spot) < 0.61 }
}

fn distance_to(corners: [Vector], spot: Vector) -> F64 {
  runs = List.filled_by(corners.size, index => (corners[max(index - 1, 0)], corners[index]))
  runs.map(((from, to)) => spot.away_from(from, to).length()).min() else panic("there's a corner")
}

type Hop = Int where -5 <= it <= 5
type Hops = List<(Hop, Hop)> where it.size < most_points

// No hop is as long as 4 cells, so these never run out of cord.
test "a stroke has just the corners that were pinned" (start: (u8, u8), hops: Hops) {
  var last = at(start.0 % 201, start.1 % 201)
  var presses = [last].list(), corners = [last].list()
  for (across, down) in hops {
    next = at((last.x + across).clamp(0, 200), (last.y + down).clamp(0, 200))
    presses.push(next)
    if next != last { corners.push(next) }
    last = next
  }

  expect points_of(pinned(presses)) == corners
}

test "a line with more pins than a stroke has room for is tidied" {
  upright = List.filled_by(most_points + 1, y => at(50, y))
  expect points_of(pinned(upright[..most_points])) == upright[..most_points]
  expect points_of(pinned(upright)) == [at(50, 0), at(50, most_points)]
}

type Move = pin(u8, u8) | extend(u8, u8) | pull_straight(u8, u8)

test "nothing that's done to a line takes away a corner that was pinned" (moves: List<Move>) {
  var trace = Trace(center), kept = [center].list()
  for move in moves {
    match move {
      :pin(x, y) => trace.pin(xy(F64(x), F64(y)))
      :extend(x, y) => trace.extend(xy(F64(x), F64(y)))
      :pull_straight(x, y) => trace.pull_straight(xy(F64(x), F64(y)))
    }

    expect trace.path[..min(kept.size, trace.path.size)] == kept
    if move is :pin(_, _) { kept = copy trace.path }

    // Whatever was pulled straight, the cord that's left is what the line hasn't used.
    runs = List.filled_by(trace.path.size - 1, index => trace.path[index + 1] - trace.path[index])
    expect (runs.sum(run => run.length()) + trace.cord_left).is_near(cord_length, 1e-6)
  }
}
