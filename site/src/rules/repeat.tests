import ./helpers { at }

test "each turn has its own cosine and sine" {
  turn = Turn.all[each(0..Turn.all.size)]
  angle = F64(turn.degrees).to_radians()
  expect (F64(turn.cos), F64(turn.sin))
    == ((angle.cos() * 1e9).round(), (angle.sin() * 1e9).round())
}

// This works in floats, and shares nothing with `turned`. It settles a tie by stopping a hair short
// of the full turn.
fn plainly_turned(x: Int, y: Int, degrees: Int) -> (F64, F64) {
  (across, down) = (F64(x - 100), F64(y - 100))
  (radius, angle) = (across.hypot(down), down.atan2(across) + F64(degrees).to_radians() - 1e-10)
  ((100.0 + radius * angle.cos()).round(), (100.0 + radius * angle.sin()).round())
}

test "every point of the panel lands where a plain turn puts it" {
  turn = Turn.all[each(0..Turn.all.size)]
  for x in 0..=200 {
    for y in 0..=200 {
      found = turned(at(x, y), turn)
      expect (F64(found.x), F64(found.y)) == plainly_turned(x, y, turn.degrees)
    }
  }
}
