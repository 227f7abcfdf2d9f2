import ./helpers { at, pinned, spiral, through }
import ./stroke { Stroke }

// Red in 30 columns, then gold in 10, and blue in the other 60.
fn flag() -> Target {
  List.filled_by(10_000, cell => match cell % 100 {
    0..=29 => Paper.red
    30..=39 => :gold
    else => :blue
  })
}

fn advice_for(uprights: [(Paper, Int)]) -> Text {
  strokes =
    uprights.map(((paper, x)) => Stroke { paper, fold: :single, points: [at(x, 0), at(x, 200)] })
  advice(Bench(strokes), flag())
}

expect advice_for([]).starts_with("Pick a paper")
expect advice_for([(:red, 10), (:red, 20)]).starts_with("Rows spread")
expect advice_for([(:red, 50), (:blue, 90)]).starts_with("Gold is missing from 1,000 cells.")
expect advice_for([(:red, 20), (:blue, 40)]).starts_with("Red is missing from 1,500 cells.")
expect advice_for([(:red, 50), (:gold, 70), (:blue, 90)]).starts_with("Not a cell out of place")
expect advice_for(List.filled(8, (Paper.red, 10))).starts_with("That's all of your guides")

test "a line is advised of a full panel first, and then of the end of its cord" {
  (short, spent) = (pinned([at(0, 0), at(20, 0)]), pinned(spiral().points))
  (bare, full) = (Bench([]), Bench(List.filled(8, through([(50, 50)]))))
  expect line_advice(bare, short) is none
  expect line_advice(bare, spent) == "That's the end of the cord, so let go to lay it."
  for line in [short, spent] {
    expect line_advice(full, line)
      == "The panel is full. Remove a guide to make room for your line."
  }
}

expect reason_for(:too_many_corners)
  == "A guide can have only 120 corners, so there's no room for another."

expect reason_for(:too_long)
  == "A guide can be only 500 cells long, so this one can't stretch that far."
