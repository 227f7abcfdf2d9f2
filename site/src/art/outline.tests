import ../rules/paper { Paper }

fn target_where(is_red: fn(Int, Int) -> Bool) -> Target {
  List.filled_by(10_000, cell => if is_red(cell % 100, cell / 100) { Paper.red } else { :blue })
}

test "a design of one color has no outline" {
  expect Outline(target_where((_, _) => true)).lines().is_empty()
}

test "a straight border stays where it is" {
  lines = Outline(target_where((column, _) => column < 30)).lines()
  expect lines == List.filled_by(100, row => (xy(30, F64(row)), xy(30, F64(row + 1))))
}

test "a staircase becomes a slope" {
  lines = Outline(target_where((column, row) => column < row)).lines()
  expect lines.size == 198
  expect lines[20..180].all(((from, _)) => (from.y - from.x).is_near(0.5, 0.01))
}
