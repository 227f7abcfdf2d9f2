import ./helpers { at, cell }
import ./paper { Paper }

fn spot(paper: Paper, x: u8) -> Stroke {
  Stroke { paper, fold: :single, points: [at(x % 200, 100)] }
}

fn papers(bench: Bench) -> List<Paper> { bench.strokes.map(stroke => stroke.paper) }

test "a ninth guide is refused, and isn't a step to undo" {
  var bench = Bench([])
  for index, paper in Paper.all[..9] { bench.add(spot(paper, u8(20 * index))) }
  expect papers(bench) == Paper.all[..8]
  bench.undo()
  expect papers(bench) == Paper.all[..7]
}

test "undoing a removal gives a guide back its place in a tie" {
  var bench = Bench([spot(:red, 50), spot(:blue, 50)])
  bench.remove(0)
  expect bench.panel.paper_at(cell(5, 5)) == Paper.blue
  bench.undo()
  expect bench.panel.paper_at(cell(5, 5)) == Paper.red
}

test "clearing can be undone and redone, and a new stroke ends the redoing" {
  var bench = Bench([spot(:red, 50), spot(:blue, 90)])
  expect not bench.can_undo()
  bench.clear()
  bench.clear()
  bench.undo()
  expect papers(bench) == [Paper.red, :blue] and not bench.can_undo()
  bench.redo()
  expect bench.panel.paper_at(0) is none
  bench.undo()
  bench.add(spot(:gold, 9))
  expect not bench.can_redo()
}
