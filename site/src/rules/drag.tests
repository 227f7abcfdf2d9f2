import ./helpers { at, spiral, through }
import ./stroke { Fold }
import ./vector { position_of }

fn gold(fold: Fold) -> Stroke { through([(53, 39), (54, 12)], paper: :gold, fold: fold) }

fn dragged(stroke: Stroke, press: Vector, path: [Vector]) -> Drag {
  var drag = Drag(stroke, grip_at(stroke, press, 2.0))
  for position in path { drag.pull(position - press) }
  drag
}

fn corners(drag: Drag) -> List<Vector> { drag.stroke.points.map(position_of) }

test "where handles crowd, the nearest is taken, and the earlier in a tie" {
  stroke = through([(10, 10), (11, 10), (12, 10), (22, 10)])
  expect grip_at(stroke, xy(11.4, 11), 6.0) == :handle(:corner(1))
  expect grip_at(stroke, xy(11.5, 11), 6.0) == :handle(:corner(1))
  expect grip_at(stroke, xy(11.6, 11), 6.0) == :handle(:corner(2))
  expect grip_at(stroke, xy(15, 11), 6.0) == :handle(:midway(2))
  expect grip_at(stroke, xy(28.1, 10), 6.0) == as_drawn
}

test "a repeat has no handles" {
  expect corners(dragged(gold(:mirror), xy(47, 39), [xy(42, 41)])) == [xy(58, 41), xy(59, 14)]
}

test "the stroke as drawn wins a tie between copies" {
  expect grip_at(gold(:mirror), xy(50, 80), 2.0) == as_drawn
  dot = through([(50, 50)], fold: Fold.all[each(0..Fold.all.size)])
  expect grip_at(dot, xy(17, 80), 2.0) == as_drawn
}

type Inner = Int where 40 <= it <= 160

// This goes by the guide that's laid. Rounding moves a point by under 0.36 of a cell, three times.
test "the copy nearest the press follows the pointer" (
  fold: Fold,
  dot: (Inner, Inner),
  press: (u8, u8),
  way: (i8, i8),
) {
  stroke = Stroke { paper: :red, fold, points: [at(dot.0, dot.1)] }
  (spot, offset) =
    (position_of(at(press.0 % 201, press.1 % 201)), xy(F64(way.0), F64(way.1)) / 10.0)
  var drag = Drag(stroke, grip_at(stroke, spot, 0.0))
  drag.pull(offset)
  before = stroke.guide().segments.map(segment => position_of(segment.from))
  after = drag.stroke.guide().segments.map(segment => position_of(segment.from))
  nearest = List
      .filled_by(before.size, index => index)
      .min_by(index => (before[index] - spot).length())
    else panic("there's a copy")
  expect (after[nearest] - before[nearest] - offset).length() < 1.07
}

test "a guide that has stopped at the edge comes back with the pointer" {
  expect corners(dragged(gold(:five), xy(48, 32), [xy(52, 2)])) == [xy(57, 27), xy(58, 0)]
  expect corners(dragged(gold(:five), xy(48, 32), [xy(900, -900), xy(48.2, 31.7)]))
    == [xy(53, 38.5), xy(54, 11.5)]
}

test "a corner goes as far as the pointer does, within the panel" {
  expect corners(dragged(gold(:five), xy(55, 13), [xy(56, 13)])) == [xy(53, 39), xy(55, 12)]
  expect corners(dragged(gold(:five), xy(54, 12), [xy(70, -30)])) == [xy(53, 39), xy(70, 0)]
}

test "a midway handle makes one corner however it wanders, and none if it comes back" {
  (stroke, midway) = (through([(0, 0), (20.5, 0)]), xy(10.25, 0))
  expect corners(dragged(stroke, midway, [xy(5, 5), xy(9, 30)]))
    == [xy(0, 0), xy(9, 30), xy(20.5, 0)]
  expect dragged(stroke, midway, [xy(5, 5), xy(10.25, each(0.0, -9.0))]).stroke == stroke
}

test "a handle stays where it last fitted, until it fits again" {
  var drag = dragged(spiral(), xy(90, 30), [xy(90, 25), xy(90, 60), xy(20, 60)])
  expect corners(drag)[6] == xy(90, 25) and drag.refusal == Refusal.too_long
  drag.pull(xy(0, -1))
  expect corners(drag)[6] == xy(90, 29) and drag.refusal is none
}

test "a new corner takes its handle's place, and the other handles stay where they are" {
  stroke = through([(0, 0), (20, 0), (40, 0), (60, 0)])
  drag = dragged(stroke, xy(30, 0), [xy(31, 9)])
  expect handles_of(stroke).map(handle => drag.renumbered(handle).position_on(drag.stroke).x)
    == [0.0, 10.0, 20.0, 31.0, 40.0, 50.0, 60.0]
}
