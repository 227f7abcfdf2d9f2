import ./helpers { at, spiral, through }

test "a move stops at the edge, across and down separately" {
  stroke = through([(53, 39), (54, 12)])
  expect moved(stroke, -6, -4) == through([(50, 37), (51, 10)])
  expect moved(stroke, 8, -60) == through([(57, 27), (58, 0)])
  expect moved(stroke, 999, 999) == through([(99, 100), (100, 73)])
  expect moved(spiral(), each(-4, 4), each(-4, 4)) == spiral()
}

test "there's a handle at each corner, and midway along each run of ten cells or more" {
  stroke = through([(0, 0), (6, 8), (15.5, 8), (15.5, 18.5)])
  handles = handles_of(stroke)
  expect handles == [Handle.corner(0), :midway(0), :corner(1), :corner(2), :midway(2), :corner(3)]
  expect handles[4].position_on(stroke) == Vector { x: 15.5, y: 13.25 }
  expect handles_of(through([(5, 5)])) == [Handle.corner(0)]
}

test "a corner's handle moves it, and a midway handle makes a new one" {
  stroke = through([(0, 0), (20, 0)])
  expect bent(stroke, :corner(1), at(9, 8)) == through([(0, 0), (4.5, 4)])
  expect bent(stroke, :midway(0), at(9, 8)) == through([(0, 0), (4.5, 4), (20, 0)])
}

test "a bend can make a 120th corner, but not a 121st" {
  stroke = through([(50.0, 0.0)] + List.filled_by(118, step => (0.0, F64(step) / 2.0)))
  full = bent(stroke, :midway(0), at(50, 50))
  expect full.points.size == 120
  expect bent(full, :midway(0), at(70, 70)) fails Refusal.too_many_corners
  expect bent(full, :corner(0), at(70, 70)).points[0] == at(70, 70)
}

test "a bend can make a stroke 500 cells long, and no longer" {
  shorter = bent(spiral(), :corner(6), at(180, 56))
  expect bent(shorter, :corner(6), at(180, 60)) == spiral()
  expect bent(shorter, :corner(6), at(181, 60)) fails Refusal.too_long
  expect bent(spiral(), :midway(0), at(100, 1)) fails Refusal.too_long
}

test "a stroke that's over 500 cells already can be bent, but not lengthened" {
  long = Stroke { ..spiral(), points: spiral().points[..6] + [at(180, 64)] }
  expect bent(long, :corner(6), at(180, 63)).points[6] == at(180, 63)
  expect bent(long, :corner(6), at(136, 20)).points[6] == at(136, 20)
  expect bent(long, :corner(6), at(180, 65)) fails Refusal.too_long
}
