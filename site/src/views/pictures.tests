// These compare what's painted with the cells, over the whole panel.
import test_tabs { BrowserTab, TestColor, css, wait }
import ../art/color { color_of }
import ../art/helpers as pictures { Picture, expect_fringe, is_on_border, looks_like, read_png }
import ../designs/design { numbered }
import ../helpers { cells_shown, download_picture, draw, open_laid, open_workshop, remove, scoring }
import ../rules/bench { Bench }
import ../rules/helpers as points { at }
import ../rules/panel { Guide }
import ../rules/paper { Paper }
import ../rules/stroke { Stroke }
import ../rules/vector { position_of, xy }

with test_tabs

// It has bends, a crossing, dots and repeats, and looks different if it's flipped or turned.
fn sampler(papers: [Paper]) -> List<Stroke> {
  [
    Stroke { paper: papers[0], fold: :single, points: [at(14, 30), at(90, 52), at(60, 120)] },
    Stroke { paper: papers[1], fold: :single, points: [at(50, 8), at(38, 84)] },
    Stroke { paper: papers[2], fold: :three, points: [at(112, 80)] },
    Stroke { paper: papers[3], fold: :mirror, points: [at(0, 150), at(45, 171), at(70, 200)] },
    Stroke { paper: papers[4], fold: :single, points: [at(150, 20), at(181, 45), at(160, 100)] },
  ]
}

// Positions on a square canvas are in hundredths of its width.
data Square { tab: BrowserTab, target: Text, scale: F64 }

fn square(tab: BrowserTab, selector: Str) -> Square {
  Square { tab, target: css(selector), scale: tab.bounding_box(css(selector)).width / 100.0 }
}

fn Square.color_at(self, x: F64, y: F64) -> TestColor {
  @tab.color_at(@target, x * @scale, y * @scale)
}

fn Square.color_in(self, cell: Int) -> TestColor {
  @color_at(F64(cell % 100) + 0.5, F64(cell / 100) + 0.5)
}

fn saved_picture(tab: BrowserTab) -> Picture {
  tab.click("Join the parade")
  read_png(download_picture(tab).body)
}

// A cord has a dark edge, which is looked for on both sides of the middle of each run.
fn expect_cord(picture: Picture, guide: Guide) {
  edge = color_of(guide.paper).lit(0.5)
  for segment in guide.segments {
    (from, to) = (position_of(segment.from), position_of(segment.to))
    along = if from == to { xy(1, 0) } else { (to - from) / (to - from).length() }
    for side in [-0.73, 0.73] {
      spot = (from + to) / 2.0 + xy(-along.y, along.x) * side
      pixel = picture.color_at(spot.x, spot.y)
      expect "rgb({pixel.r} {pixel.g} {pixel.b})" == edge.css()
    }
  }
}

test "the saved picture is the player's own panel, in every cell and every paper" {
  set_time_limit(300s)
  strokes = sampler(Paper.all[each(0, 5)..])
  picture = saved_picture(open_laid(strokes, has_motion: true))
  expect_fringe(Bench(strokes).panel, (x, y) => picture.color_at(x, y))
  expect picture.is_opaque()
  for stroke in strokes { expect_cord(picture, stroke.guide()) }
}

test "every cell of the board shows its paper, once the rows have grown over a removed guide" {
  set_time_limit(300s)
  strokes = sampler([:white, :green, :black, :orange, :blue])
  removed = Stroke { paper: :pink, fold: :six, points: [at(100, 30)] }
  tab = open_laid([removed] + strokes, has_motion: true)
  wait(3s)
  remove(tab, 1)
  wait(3s)
  board = square(tab, ".fringe")
  expect_fringe(Bench(strokes).panel, (x, y) => board.color_at(x, y))
}

test "the dancer carries the player's own panel, in every cell" {
  set_time_limit(300s)
  strokes = sampler([:red, :aqua, :purple, :green, :gold])
  tab = open_laid(strokes, has_motion: true)
  tab.set_reduced_motion(true)
  tab.click("Join the parade")
  wait(500ms)

  // Standing still, the panel is upright and 56 wide. Its frame hides the very edge, and the ruffle
  // blows more strands over the borders.
  dancer = square(tab, ".dancer")
  expect_fringe(
    Bench(strokes).panel,
    (x, y) => dancer.color_at(
      22.0 + 0.56 * x.clamp(0.95, 99.05),
      21.0 + 0.56 * y.clamp(0.95, 99.05),
    ),
    most_overhung: 0.1,
  )
}

// How many of 25 spots around a position show the flat blue that's under the strands. They're far
// enough apart to be different pixels, even on the dancer.
fn flat_spots(x: F64, y: F64, color_at: fn(F64, F64) -> TestColor) -> Int {
  backing = color_of(:blue) * 0.8
  steps = [-0.5, -0.25, 0.0, 0.25, 0.5]
  steps.flat_map(across => steps.map(down => color_at(x + across, y + down))).count(pixel => {
    (F64(pixel.g) - backing.green).abs() <= 1.0 and (F64(pixel.b) - backing.blue).abs() <= 1.0
  })
}

// The last position is beside a repeat that's on the panel. Round any dot, thin wedges of backing
// show on the diagonals, so the cells to each side are counted together.
fn expect_strands_at_edges(color_at: fn(F64, F64) -> TestColor) {
  for (middle, along) in [(xy(45, 99), xy(1, 0)), (xy(1, 62), xy(0, 1)), (xy(99, 71), xy(0, 1))] {
    spots = List.filled_by(11, index => middle + along * F64(index - 5))
    counts = spots.map(spot => flat_spots(spot.x, spot.y, color_at))
    expect counts[3..8].all(count => count <= 5)
    expect counts.sum() <= 5 * counts.size
  }
}

test "strands reach the edge beside a repeat that lies past it, in all three pictures" {
  set_time_limit(300s)
  tab = open_workshop()
  draw(tab, :blue, [(85.5, 9.5)])
  expect cells_shown(tab) == scoring(1953)
  wait(3s)
  board = square(tab, ".fringe")
  expect_strands_at_edges((x, y) => board.color_at(x, y))
  tab.set_reduced_motion(true)
  picture = saved_picture(tab)
  expect_strands_at_edges((x, y) => picture.color_at(x, y))
  wait(500ms)
  dancer = square(tab, ".dancer")
  expect_strands_at_edges((x, y) => dancer.color_at(22.0 + 0.56 * x, 21.0 + 0.56 * y))
}

// Counts the spots that are more red than blue, in the square where two cords cross at the middle.
fn red_spots(color_at: fn(F64, F64) -> TestColor) -> Int {
  spots =
    [-0.45, 0.0, 0.45].flat_map(x => [-0.45, 0.0, 0.45].map(y => color_at(50.0 + x, 50.0 + y)))
  spots.count(pixel => pixel.r > pixel.b)
}

test "where two cords cross, the earlier lies on top" {
  set_time_limit(300s)

  // They cross between beads, whose glints are white.
  across = Stroke { paper: :red, fold: :single, points: [at(54, 100), at(150, 100)] }
  down = Stroke { paper: :blue, fold: :single, points: [at(100, 54), at(100, 150)] }
  (strokes, red) = each(([across, down], 9), ([down, across], 0))
  tab = open_laid(strokes, has_motion: true)
  wait(3s)
  board = square(tab, ".fringe")
  expect red_spots((x, y) => board.color_at(x, y)) == red
  picture = saved_picture(tab)
  expect red_spots((x, y) => picture.color_at(x, y)) == red
}

test "the design that's shown is the one that's scored, in every cell off its outline" {
  set_time_limit(300s)
  target = numbered(17).target
  design = square(open_workshop(address: "/?panel=17"), ".underdrawing")
  var wrong = List<Int>()
  for cell, paper in target {
    if is_on_border(cell, other => target[other]) { continue }
    if not looks_like(design.color_in(cell), paper) { wrong.push(cell) }
  }

  expect wrong == []
}

test "just the wrong cells are dotted as misses, each in the color that it should be" {
  set_time_limit(300s)
  strokes = sampler([:blue, :aqua, :red, :aqua, :gold])
  tab = open_laid(strokes, has_motion: true)
  tab.click("Outline")
  tab.click("Misses")
  (marks, panel) = (square(tab, ".marks"), Bench(strokes).panel)
  var wrong = List<Int>()
  for cell, paper in numbered(1).target {
    pixel = marks.color_in(cell)
    is_true = if panel.paper_at(cell) == paper { pixel.a == 0 } else { looks_like(pixel, paper) }
    if not is_true { wrong.push(cell) }
  }

  expect wrong == []
}
