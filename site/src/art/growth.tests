import ../rules/helpers { panel_of, upright }
import ./fringe { fringe_of }

test "only the cells that a new guide takes are grown again" {
  before = fringe_of(panel_of([upright(:red, 10)]))
  after = fringe_of(panel_of([upright(:red, 10), upright(:blue, 51)]))
  growth = growth_between(before, after) else panic("the blue guide takes some cells")
  expect growth.fresh.patches.count(patch => patch is not none) == 6900
  expect growth.fresh.rows.all(row => row.all(tuft => tuft.paper == :blue))
  expect growth.front_after(0.0) == 0.0 and growth.front_after(1.61) is none
}

test "when a guide goes, its neighbor carries on from the old border" {
  before = fringe_of(panel_of([upright(:red, 10), upright(:blue, 51)]))
  growth = growth_between(before, fringe_of(panel_of([upright(:red, 10)])))
  expect growth?.front_after(0.0)?.is_near(21.0, 1e-9) == true
}

test "nothing grows if nothing has changed, or the panel is cleared" {
  fringe = fringe_of(panel_of([upright(:red, 10)]))
  expect growth_between(fringe, fringe) is none and growth_between(fringe, Fringe {}) is none
}
