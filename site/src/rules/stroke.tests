import ./helpers { at }

fn dots(fold: Fold, point: Point) -> List<Point> {
  Stroke { paper: :red, fold, points: [point] }.guide().segments.map(segment => segment.from)
}

test "a stroke's points are joined in order" {
  (a, b, c) = (at(0, 7), at(51, 200), at(200, 33))
  guide = Stroke { paper: :red, fold: :single, points: [a, b, c] }.guide()
  expect guide.segments == [Segment { from: a, to: b }, Segment { from: b, to: c }]
}

test "mirrors repeat a stroke exactly" {
  expect dots(:mirror, at(31, 7)) == [at(31, 7), at(169, 7)]
  expect dots(:cross, at(31, 7)) == [at(31, 7), at(169, 7), at(169, 193), at(31, 193)]
}

test "turns repeat a stroke evenly about the middle" {
  expect dots(:three, at(100, 0)) == [at(100, 0), at(187, 150), at(13, 150)]
  expect dots(:five, at(100, 0)) == [at(100, 0), at(195, 69), at(159, 181), at(41, 181), at(5, 69)]
  expect dots(:six, at(100, 0)).size == 6
}

test "a repeat that lands halfway between two points takes the one that's turned less far" {
  // These land at a height of 149.5, on the way down the right side and on the way up the left.
  expect dots(:three, at(100, 1)) == [at(100, 1), at(186, 149), at(14, 150)]

  // Right beside the middle, every repeat lands halfway but the half turn.
  expect dots(:three, at(101, 100)) == [at(101, 100), at(100, 101), at(99, 99)]
  expect dots(:six, at(100, 99))
    == [at(100, 99), at(101, 99), at(101, 100), at(100, 101), at(99, 101), at(99, 100)]
}

test "a corner that's turned past the edge isn't squashed" {
  expect dots(:eight, at(0, 0))[..4] == [at(0, 0), at(100, -41), at(200, 0), at(241, 100)]
}

test "copies aren't joined to each other" {
  guide = Stroke { paper: :red, fold: :mirror, points: [at(0, 0), at(10, 20)] }.guide()
  expect guide.segments
    == [Segment { from: at(0, 0), to: at(10, 20) }, Segment { from: at(200, 0), to: at(190, 20) }]
}
