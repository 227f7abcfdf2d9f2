const tuft = Tuft {
  site: 1020,
  cell: 1020,
  paper: :red,
  root: xy(20, 10),
  heading: xy(0, 1),
  width: 1,
  length: 3,
}

test "in a dance, a tuft swings both ways, and stays within a cell of where it rests" {
  (rest, _) = posed(tuft, 1.0, none)
  swings = List.filled_by(16, eighth => posed(tuft, 1.0, F64(eighth) / 8.0).0 - rest)
  expect swings.any(swing => swing.x > 0.5) and swings.any(swing => swing.x < -0.5)
  expect swings.all(swing => swing.length() < 1.0)
}
