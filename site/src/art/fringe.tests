import random
import ../rules/bench { Bench }
import ../rules/stroke { Fold, Stroke }
import ../rules/helpers { at, dot, line, panel_of, upright }
import ../rules/vector { xy }

test "a bare panel has no fringe" { expect fringe_of(Panel()) == Fringe {} }

test "rows run parallel to a straight guide, and point away from it" {
  fringe = fringe_of(panel_of([line(:red, at(0, 100), at(200, 100))]))
  expect fringe.rows.size == 20
  for row, tufts in fringe.rows {
    expect tufts.size >= 200
    for tuft in tufts {
      expect (tuft.root.y - 50.0).abs().is_near(0.6 + 2.5 * F64(row), 1e-9)
      expect (tuft.heading - xy(0, (tuft.root.y - 50.0).sign())).length() < 1e-9
    }
  }
}

test "rows make rings round a dot" {
  for row, tufts in fringe_of(panel_of([dot(:red, at(60, 80))])).rows {
    expect tufts.all(tuft => (tuft.root - xy(30, 40)).length().is_near(0.6 + 2.5 * F64(row), 1e-9))
  }
}

test "tufts are trimmed where they meet another color" {
  fringe = fringe_of(panel_of([upright(:red, 10), upright(:blue, 51)]))
  tufts = fringe.rows.flat_map(row => row)
  tips = tufts.map(tuft => (tuft.paper, (tuft.root + tuft.heading * tuft.length).x))

  // The border is at 31, and the shortest tuft is half a cell long.
  expect tips.all(((paper, x)) => if paper == :red { x < 31.5 } else { x > 30.5 })
  expect tips.any(((paper, x)) => paper == :red and x > 30.5)
}

// How far the spot is from the nearest cell of this paper, or 3 if it's farther than that.
fn overhang(panel: Panel, paper: Paper, spot: Vector) -> F64 {
  cell = cell_under(spot) else return 0.0
  if panel.paper_at(cell) == paper { return 0.0 }
  var least = 3.0
  for row in max(cell / 100 - 3, 0)..=min(cell / 100 + 3, 99) {
    for column in max(cell % 100 - 3, 0)..=min(cell % 100 + 3, 99) {
      if panel.paper_at(100 * row + column) != paper { continue }
      (across, down) = ((spot.x - F64(column) - 0.5).abs(), (spot.y - F64(row) - 0.5).abs())
      least = min(least, max(across - 0.5, 0.0).hypot(max(down - 0.5, 0.0)))
    }
  }

  least
}

fn longest_overhang(panel: Panel) -> F64 {
  tufts = fringe_of(panel).rows.flat_map(row => row)
  tufts.map(tuft => overhang(panel, tuft.paper, tuft.root + tuft.heading * tuft.length)).max()
    else 0.0
}

fn any_panel(seed: u32) -> Panel {
  var rng = random.new(seed), strokes = List<Stroke>()
  for paper in Paper.all[..rng.between(2, 8)] {
    points = List.filled_by(rng.between(1, 3), _ => at(rng.between(0, 200), rng.between(0, 200)))
    strokes.push(Stroke { paper, fold: Fold.all[rng.below(Fold.all.size)], points })
  }

  Bench(strokes).panel
}

test "no tuft reaches more than a cell past a border" (seed: u32) {
  expect longest_overhang(any_panel(seed)) <= 1.0
}

test "no cell has two tufts" (seed: u32) {
  cells = fringe_of(any_panel(seed)).rows.flat_map(row => row.map(tuft => tuft.cell))
  expect cells.size > 2000 and Set.of(cells).size == cells.size
}

test "a tuft that starts just off the panel is trimmed too" {
  expect longest_overhang(panel_of([dot(:red, at(-3, 101)), dot(:blue, at(6, 101))])) <= 1.0
}
