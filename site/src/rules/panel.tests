import random
import ./helpers { at, cell, dot, line, panel_of, upright }

fn count_of(panel: Panel, paper: Paper) -> Int {
  panel.sources.count(source => panel.guides[source.guide].paper == paper)
}

test "a panel is bare until its first guide, which covers all of it" {
  expect Panel().paper_at(0) is none
  expect count_of(panel_of([dot(:red, at(-42, 242))]), :red) == 10_000
}

test "two colors meet halfway between their guides" {
  panel = panel_of([upright(:red, 10), upright(:blue, 51)])
  expect panel.paper_at(cell(30, 70)) == Paper.red
  expect panel.paper_at(cell(31, 70)) == Paper.blue
  expect (count_of(panel, :red), count_of(panel, :blue)) == (3100, 6900)
}

test "a tie goes to the earlier guide, whichever side it's on" {
  (left, right) = (upright(:red, 10), upright(:blue, 50))
  expect panel_of([left, right]).paper_at(cell(30, 5)) == Paper.red
  expect panel_of([right, left]).paper_at(cell(30, 5)) == Paper.blue
}

test "a tie is seen even between a slanted line and a dot" {
  // The middle of this cell is (33, 25), which is 10 steps from each.
  (slant, spot) = (line(:red, at(10, 11), at(40, 51)), dot(:blue, at(43, 25)))
  expect panel_of([slant, spot]).paper_at(cell(16, 12)) == Paper.red
  expect panel_of([spot, slant]).paper_at(cell(16, 12)) == Paper.blue
}

test "going back over a guide in another color takes nothing from it" {
  panel = panel_of([line(:red, at(3, 8), at(190, 77)), line(:blue, at(190, 77), at(3, 8))])
  expect count_of(panel, :blue) == 0
}

test "taking a guide away leaves the panel as if it had never been drawn" {
  (a, b, c) = (upright(:red, 10), upright(:blue, 50), dot(:gold, at(90, 90)))
  var panel = panel_of([a, b, c])
  panel.set_guides([a, c])
  expect panel == panel_of([a, c])
  panel.set_guides([])
  expect panel.paper_at(0) is none
}

// This measures in floats, and shares nothing with `gap`.
fn plain_distance(x: F64, y: F64, segment: Segment) -> F64 {
  (left, top) = (F64(segment.from.x), F64(segment.from.y))
  (run, rise) = (F64(segment.to.x) - left, F64(segment.to.y) - top)
  length = run.hypot(rise)
  if length == 0.0 { return (x - left).hypot(y - top) }
  share = (((x - left) * run + (y - top) * rise) / (length * length)).clamp(0.0, 1.0)
  (x - left - share * run).hypot(y - top - share * rise)
}

fn any_point(edit rng: random.Rng) -> Point { at(rng.between(-42, 242), rng.between(-42, 242)) }

test "every cell agrees with a plain search for the nearest guide" {
  var rng = random.new(each(0..6)), guides = List<Guide>()
  for paper in Paper.all[..5] {
    segments =
      List.filled_by(3, _ => Segment { from: any_point(edit rng), to: any_point(edit rng) })
    guides.push(Guide { paper, segments })
  }

  panel = panel_of(guides)
  for row in 0..100 {
    for column in 0..100 {
      (x, y) = (F64(2 * column + 1), F64(2 * row + 1))
      distances =
        guides.map(guide => guide.segments.map(s => plain_distance(x, y, s)).min() else 0.0)
      least = distances.min() else panic("there are five guides")
      first = distances.find_where(distance => distance < least + 1e-9) else panic("one is least")
      expect panel.paper_at(cell(column, row)) == guides[first].paper
    }
  }
}
