import ./helpers { at, cell }
import ./paper { Paper }

fn spot(paper: Paper, x: u8) -> Stroke {
  Stroke { paper, fold: :single, points: [at(x % 200, 100)] }
}

fn papers(bench: Bench) -> List<Paper> { bench.strokes.map(stroke => stroke.paper) }

test "a ninth guide is refused, and isn't a step to undo" {
  var bench = Bench([])
  for index, paper in Paper.all[..9] { bench.add(spot(paper, u8(20 * index))) }
  expect papers(bench) == Paper.all[..8]
  bench.undo()
  expect papers(bench) == Paper.all[..7]
}

test "undoing a removal gives a guide back its place in a tie" {
  var bench = Bench([spot(:red, 50), spot(:blue, 50)])
  bench.remove(0)
  expect bench.panel.paper_at(cell(5, 5)) == Paper.blue
  bench.undo()
  expect bench.panel.paper_at(cell(5, 5)) == Paper.red
}

test "an adjusted guide still beats later guides in a tie, and loses to earlier ones" {
  var bench = Bench([spot(:red, 41), spot(:gold, 150), spot(:blue, 121)])
  bench.adjust(1, spot(:gold, 81))
  expect [30, 31, 50, 51].filter_map(column => bench.panel.paper_at(cell(column, 5)))
    == [Paper.red, :gold, :gold, :blue]
}

test "clearing can be undone and redone, and a new stroke ends the redoing" {
  var bench = Bench([spot(:red, 50), spot(:blue, 90)])
  expect not bench.can_undo()
  bench.clear()
  bench.clear()
  bench.undo()
  expect papers(bench) == [Paper.red, :blue] and not bench.can_undo()
  bench.redo()
  expect bench.panel.paper_at(0) is none
  bench.undo()
  bench.add(spot(:gold, 9))
  expect not bench.can_redo()
}

test "the first change can still be undone after a thousand more" {
  var bench = Bench([spot(:red, 50)])
  bench.clear()
  for _ in 0..500 {
    bench.add(spot(:blue, 90))
    bench.clear()
  }

  for _ in 0..1001 { bench.undo() }
  expect papers(bench) == [Paper.red] and not bench.can_undo()
}

type Step = add(Paper, u8) | remove(u8) | adjust(u8, Paper, u8) | leave(u8) | clear | undo | redo
type Steps = List<Step> where it.size <= 30

test "a bench agrees with a plain list of its versions" (steps: Steps) {
  // It starts nearly full, so that a few steps reach the limit.
  var strokes = List.filled_by(6, index => spot(Paper.all[index], u8(30 * index)))
  var bench = Bench(strokes), versions = [strokes].list(), now = 0
  for step in steps {
    match step {
      :add(paper, x) => {
        bench.add(spot(paper, x))
        if strokes.size < 8 { strokes.push(spot(paper, x)) }
      }
      :remove(index) => if index < strokes.size {
        bench.remove(index)
        strokes.remove(index)
      }
      :adjust(number, paper, x) => if not strokes.is_empty() {
        index = Int(number) % strokes.size
        bench.adjust(index, spot(paper, x))
        strokes[index] = spot(paper, x)
      }
      :leave(index) => if index < strokes.size { bench.adjust(index, strokes[index]) }
      :clear => {
        bench.clear()
        strokes.clear()
      }
      :undo => {
        bench.undo()
        now = max(now - 1, 0)
      }
      :redo => {
        bench.redo()
        now = min(now + 1, versions.size - 1)
      }
    }

    if step is :undo | :redo {
      strokes = versions[now]
    } else if strokes != versions[now] {
      now += 1
      versions = versions[..now] + [strokes]
    }

    expect bench.strokes == strokes
    expect (bench.can_undo(), bench.can_redo()) == (now > 0, now < versions.size - 1)
  }
}
