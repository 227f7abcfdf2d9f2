import ./helpers { panel_of, upright }

// Red in the 30 columns on the left, and blue in the rest.
fn flag() -> Target {
  List.filled_by(10_000, cell => if cell % 100 < 30 { Paper.red } else { :blue })
}

test "a bare panel scores nothing" { expect score(Panel(), flag()) == 0 }

test "the score counts the cells whose color is right" {
  expect score(panel_of([upright(:red, 80)]), flag()) == 3000
  expect score(panel_of([upright(:gold, 80)]), flag()) == 0
  expect score(panel_of([upright(:red, 20), upright(:blue, 39)]), flag()) == 10_000
}

test "the order of two guides decides whether a tied column counts" {
  expect score(panel_of([upright(:red, 20), upright(:blue, 40)]), flag()) == 9900
  expect score(panel_of([upright(:blue, 40), upright(:red, 20)]), flag()) == 10_000
}

expect as_percent(0) == "0.00%"
expect as_percent(8705) == "87.05%"
expect as_percent(9999) == "99.99%"
expect as_percent(10_000) == "100.00%"

expect ribbon_for(6999) is none and next_ribbon(6999) == Ribbon.third
expect ribbon_for(7000) == Ribbon.third and next_ribbon(7000) == Ribbon.second
expect ribbon_for(9499) == Ribbon.first and next_ribbon(9499) == Ribbon.best
expect ribbon_for(9500) == Ribbon.best and next_ribbon(9500) is none

test "every score's percentage is exact" {
  for right in 0..=10_000 {
    expect as_percent(right) == "{(F64(right) / 100.0).to_fixed(2)}%"
  }
}
