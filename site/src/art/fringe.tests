import ../rules/helpers { at, dot, line, panel_of, upright }
import ../rules/vector { xy }

test "a bare panel has no fringe" { expect fringe_of(Panel()) == Fringe {} }

test "rows run parallel to a straight guide, and point away from it" {
  fringe = fringe_of(panel_of([line(:red, at(0, 100), at(200, 100))]))
  expect fringe.rows.size == 20
  for row, tufts in fringe.rows {
    expect tufts.size >= 200
    for tuft in tufts {
      expect (tuft.root.y - 50.0).abs().is_near(0.6 + 2.5 * F64(row), 1e-9)
      expect (tuft.heading - xy(0, (tuft.root.y - 50.0).sign())).length() < 1e-9
    }
  }
}

test "rows make rings round a dot" {
  for row, tufts in fringe_of(panel_of([dot(:red, at(60, 80))])).rows {
    expect tufts.all(tuft => (tuft.root - xy(30, 40)).length().is_near(0.6 + 2.5 * F64(row), 1e-9))
  }
}

test "tufts are trimmed where they meet another color" {
  fringe = fringe_of(panel_of([upright(:red, 10), upright(:blue, 51)]))
  tufts = fringe.rows.flat_map(row => row)
  tips = tufts.map(tuft => (tuft.paper, (tuft.root + tuft.heading * tuft.length).x))

  // The border is at 31, and the shortest tuft is half a cell long.
  expect tips.all(((paper, x)) => if paper == :red { x < 31.5 } else { x > 30.5 })
  expect tips.any(((paper, x)) => paper == :red and x > 30.5)
}
