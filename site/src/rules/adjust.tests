import ./helpers { at, spiral, through }

test "a move stops at the edge, across and down separately" {
  stroke = through([(53, 39), (54, 12)])
  expect moved(stroke, -6, -4) == through([(50, 37), (51, 10)])
  expect moved(stroke, 8, -60) == through([(57, 27), (58, 0)])
  expect moved(stroke, 999, 999) == through([(99, 100), (100, 73)])
  expect moved(spiral(), each(-4, 4), each(-4, 4)) == spiral()
}

test "there's a handle at each corner, and midway along each run of ten cells or more" {
  stroke = through([(0, 0), (6, 8), (15.5, 8), (15.5, 18.5)])
  handles = handles_of(stroke)
  expect handles == [Handle.corner(0), :midway(0), :corner(1), :corner(2), :midway(2), :corner(3)]
  expect handles[4].position_on(stroke) == Vector { x: 15.5, y: 13.25 }
  expect handles_of(through([(5, 5)])) == [Handle.corner(0)]
}

test "a corner's handle moves it, and a midway handle makes a new one" {
  stroke = through([(0, 0), (20, 0)])
  expect bent(stroke, :corner(1), at(9, 8)) == through([(0, 0), (4.5, 4)])
  expect bent(stroke, :midway(0), at(9, 8)) == through([(0, 0), (4.5, 4), (20, 0)])
}

test "a bend can make a 120th corner, but not a 121st" {
  stroke = through([(50.0, 0.0)] + List.filled_by(118, step => (0.0, F64(step) / 2.0)))
  full = bent(stroke, :midway(0), at(50, 50))
  expect full.points.size == 120
  expect bent(full, :midway(0), at(70, 70)) fails Refusal.too_many_corners
  expect bent(full, :corner(0), at(70, 70)).points[0] == at(70, 70)
}

test "a bend can make a stroke 500 cells long, and no longer" {
  shorter = bent(spiral(), :corner(6), at(180, 56))
  expect bent(shorter, :corner(6), at(180, 60)) == spiral()
  expect bent(shorter, :corner(6), at(181, 60)) fails Refusal.too_long
  expect bent(spiral(), :midway(0), at(100, 1)) fails Refusal.too_long
}

test "a stroke that's over 500 cells already can be bent, but not lengthened" {
  long = Stroke { ..spiral(), points: spiral().points[..6] + [at(180, 64)] }
  expect bent(long, :corner(6), at(180, 63)).points[6] == at(180, 63)
  expect bent(long, :corner(6), at(136, 20)).points[6] == at(136, 20)
  expect bent(long, :corner(6), at(180, 65)) fails Refusal.too_long
}

test "a corner that lands halfway goes away from the middle, on every side" {
  stroke = through([(45, 35), (55, 65)], paper: :gold, fold: :mirror)
  grown = through([(44.5, 34), (55.5, 66)], paper: :gold, fold: :mirror)
  expect larger(stroke) == grown and smaller(grown) == stroke
}

test "corners that come together are both kept" {
  expect smaller(through([(55, 50), (55.5, 50)])) == through([(55, 50), (55, 50)])
}

test "a stroke can grow right up to the edge, and not at all if one corner would pass it" {
  expect larger(through([(2.5, 97.5), (97.5, 2.5)], fold: :eight))
    == through([(0, 100), (100, 0)], fold: :eight)
  corner = each((2.0, 50.0), (98.0, 50.0), (50.0, 2.0), (50.0, 98.0))
  expect larger(through([(30, 30), corner, (70, 70)])) fails Refusal.off_panel
}

// It goes to and fro along the middle row.
fn shuttle(left: F64, right: F64, runs: Int) -> Stroke {
  through(List.filled_by(runs + 1, index => (if index % 2 == 0 { left } else { right }, 50.0)))
}

test "a stroke can grow to 500 cells long, and no longer" {
  expect larger(shuttle(26, 74, 10)) == shuttle(25, 75, 10)
  expect larger(shuttle(26, 74.5, 10)) fails Refusal.too_long
}

test "a stroke that's over 500 cells already can be resized, but not lengthened" {
  expect larger(shuttle(60, 64.5, 112)) == shuttle(60.5, 65, 112)
  expect smaller(shuttle(60.5, 65, 112)) == shuttle(60, 64.5, 112)
  expect larger(shuttle(61, 65.5, 112)) fails Refusal.too_long
}
