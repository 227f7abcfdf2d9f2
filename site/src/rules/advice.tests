import ./helpers { at }
import ./stroke { Stroke }

// Red in 30 columns, then gold in 10, and blue in the other 60.
fn flag() -> Target {
  List.filled_by(10_000, cell => match cell % 100 {
    0..=29 => Paper.red
    30..=39 => :gold
    else => :blue
  })
}

fn advice_for(uprights: [(Paper, Int)]) -> Text {
  strokes =
    uprights.map(((paper, x)) => Stroke { paper, fold: :single, points: [at(x, 0), at(x, 200)] })
  advice(Bench(strokes), flag())
}

expect advice_for([]).starts_with("Pick a paper")
expect advice_for([(:red, 10), (:red, 20)]).starts_with("Rows spread")
expect advice_for([(:red, 50), (:blue, 90)]).starts_with("Gold is missing from 1,000 cells.")
expect advice_for([(:red, 20), (:blue, 40)]).starts_with("Red is missing from 1,500 cells.")
expect advice_for([(:red, 50), (:gold, 70), (:blue, 90)]).starts_with("Not a cell out of place")
expect advice_for(List.filled(8, (Paper.red, 10))).starts_with("That's all of your guides")
