import ./helpers { at }

const slope = Segment { from: Point { x: 10, y: 10 }, to: Point { x: 40, y: 50 } }

fn is_exactly(found: Gap, distance: Int) -> Bool { found.top == distance * distance * found.bottom }

test "a point beside a segment is measured square to it" {
  expect is_exactly(gap(at(33, 24), slope), 10)
  expect is_exactly(gap(at(25, 30), slope), 0)
}

test "a point past either end is measured to that end" {
  expect is_exactly(gap(at(5, -2), slope), 13)
  expect is_exactly(gap(at(40, 57), slope), 7)
}

test "a dot is a segment too" {
  expect is_exactly(gap(at(3, 4), Segment { from: at(0, 0), to: at(0, 0) }), 5)
}

test "cells are numbered row by row" {
  expect middle_of(0) == at(1, 1)
  expect middle_of(102) == at(5, 3)
  expect middle_of(9999) == at(199, 199)
}
