import random
import ../rules/bench { Bench }
import ../rules/geometry
import ../rules/stroke { Fold, Stroke }
import ../rules/helpers { at, dot, line, panel_of, upright }
import ../rules/vector { xy }

test "a bare panel has no fringe" { expect fringe_of(Panel()) == Fringe {} }

test "rows run parallel to a straight guide, and point away from it" {
  fringe = fringe_of(panel_of([line(:red, at(0, 100), at(200, 100))]))
  expect fringe.rows.size == 20
  for row, tufts in fringe.rows {
    expect tufts.size >= 200
    for tuft in tufts {
      expect (tuft.root.y - 50.0).abs().is_near(0.6 + 2.5 * F64(row), 1e-9)
      expect (tuft.heading - xy(0, (tuft.root.y - 50.0).sign())).length() < 1e-9
    }
  }
}

test "rows make rings round a dot" {
  for row, tufts in fringe_of(panel_of([dot(:red, at(60, 80))])).rows {
    expect tufts.all(tuft => (tuft.root - xy(30, 40)).length().is_near(0.6 + 2.5 * F64(row), 1e-9))
  }
}

test "tufts are trimmed where they meet another color" {
  fringe = fringe_of(panel_of([upright(:red, 10), upright(:blue, 51)]))
  tufts = fringe.rows.flat_map(row => row)
  tips = tufts.map(tuft => (tuft.paper, (tuft.root + tuft.heading * tuft.length).x))

  // The border is at 31, and the shortest tuft is half a cell long.
  expect tips.all(((paper, x)) => if paper == :red { x < 31.5 } else { x > 30.5 })
  expect tips.any(((paper, x)) => paper == :red and x > 30.5)
}

// How far the spot is from the nearest cell of this paper, or 3 if it's farther than that.
fn overhang(panel: Panel, paper: Paper, spot: Vector) -> F64 {
  cell = cell_under(spot) else return 0.0
  if panel.paper_at(cell) == paper { return 0.0 }
  var least = 3.0
  for row in max(cell / 100 - 3, 0)..=min(cell / 100 + 3, 99) {
    for column in max(cell % 100 - 3, 0)..=min(cell % 100 + 3, 99) {
      if panel.paper_at(100 * row + column) != paper { continue }
      (across, down) = ((spot.x - F64(column) - 0.5).abs(), (spot.y - F64(row) - 0.5).abs())
      least = min(least, max(across - 0.5, 0.0).hypot(max(down - 0.5, 0.0)))
    }
  }

  least
}

fn longest_overhang(panel: Panel) -> F64 {
  tufts = fringe_of(panel).rows.flat_map(row => row)
  tufts.map(tuft => overhang(panel, tuft.paper, tuft.root + tuft.heading * tuft.length)).max()
    else 0.0
}

fn any_panel(seed: u32) -> Panel {
  var rng = random.new(seed), strokes = List<Stroke>()
  for paper in Paper.all[..rng.between(2, 8)] {
    points = List.filled_by(rng.between(1, 3), _ => at(rng.between(0, 200), rng.between(0, 200)))
    strokes.push(Stroke { paper, fold: Fold.all[rng.below(Fold.all.size)], points })
  }

  Bench(strokes).panel
}

test "no tuft reaches more than a cell past a border" (seed: u32) {
  expect longest_overhang(any_panel(seed)) <= 1.0
}

test "no cell grows two tufts" (seed: u32) {
  tufts = fringe_of(any_panel(seed)).rows.flat_map(row => row)
  cells = tufts.filter(tuft => tuft.site < cell_count).map(tuft => tuft.cell)
  expect cells.size > 2000 and Set.of(cells).size == cells.size
  expect Set.of(tufts.map(tuft => tuft.site)).size == tufts.size
}

test "a tuft that starts just off the panel is trimmed too" {
  expect longest_overhang(panel_of([dot(:red, at(-3, 101)), dot(:blue, at(6, 101))])) <= 1.0
}

// For each cell, how far its middle is from the nearest strands, or 3 if it's farther than that.
fn gaps_to_strands(panel: Panel) -> List<F64> {
  var gaps = List.filled(cell_count, 3.0)
  for tuft in fringe_of(panel).rows.flat_map(row => row) {
    for step in 0..=14 {
      spot = tuft.root + tuft.heading * (tuft.length * F64(step) / 14.0)
      for nearby in [xy(0, 0), xy(1, 0), xy(-1, 0), xy(0, 1), xy(0, -1)] {
        cell = cell_under(spot + nearby) else continue
        gap = (position_of(middle_of(cell)) - spot).length() - tuft.width / 2.0
        gaps[cell] = min(gaps[cell], max(gap, 0.0))
      }
    }
  }

  gaps
}

// Within a cell of a cord, the cord itself is what shows.
fn is_off_cord(panel: Panel, cell: Cell) -> Bool {
  to_cord = geometry.gap(middle_of(cell), panel.sources[cell].segment)
  to_cord.top > 4 * to_cord.bottom
}

// Strands fan apart round the end of any guide, which can leave a cell's middle 0.66 from them.
fn bald_cells(panel: Panel) -> List<(Int, Int)> {
  var bald = List<(Int, Int)>()
  for cell, gap in gaps_to_strands(panel) {
    if gap > 0.7 and is_off_cord(panel, cell) { bald.push((cell % 100, cell / 100)) }
  }

  bald
}

test "strands reach every cell, right up to the edge" (seed: u32) {
  expect bald_cells(any_panel(seed)) == []
}

test "a tuft from past the edge isn't left out for grazing a border as it comes in" {
  expect bald_cells(any_panel(6309)) == []
}

// A spot near the tip of each tuft, in a strip that's 8 cells wide and 40 high.
fn tufts_in_strip(guide: Guide, corner: Vector) -> List<Text> {
  tufts = fringe_of(panel_of([guide])).rows.flat_map(row => row)
  spots = tufts.map(tuft => tuft.root + tuft.heading * (tuft.length * 0.8) - corner)
  inside = spots.filter(spot => 0.001 < spot.x < 8.001 and 0.001 < spot.y < 40.001)
  inside.map(spot => "{spot.x.to_fixed(4)} {spot.y.to_fixed(4)}").sorted()
}

type Depth = Int where 1 <= it <= 42
type Height = Int where 80 <= it <= 120

test "rows from past the edge are just as they'd be in the middle of the panel" (
  from: (Depth, Height),
  to: (Depth, Height),
) {
  outside = line(:red, at(-from.0, from.1), at(-to.0, to.1))
  inside = line(:red, at(100 - from.0, from.1), at(100 - to.0, to.1))
  expect tufts_in_strip(outside, xy(0, 30)) == tufts_in_strip(inside, xy(50, 30))
}
