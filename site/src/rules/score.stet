// How a panel is judged against its design.
import ./geometry { Cell, cell_count }
import ./panel { Panel }
import ./paper { Paper }

// The paper that a design asks for in each cell.
pub type Target = List<Paper> where it.size == cell_count

pub type Score = Int where 0 <= it <= cell_count

pub fn is_right(panel: Panel, target: Target, cell: Cell) -> Bool {
  claim result
    == (not panel.guides.is_empty()
      and panel.guides[panel.sources[cell].guide].paper == target[cell])

  panel.paper_at(cell) == target[cell]
}

// The number of cells whose color is right.
pub fn score(panel: Panel, target: Target) -> Score {
  claim result == range_list(0, cell_count).count(cell => is_right(panel, target, cell))

  // A perfect panel gets full marks, and no other does.
  claim (result == cell_count)
    == every cell in 0..cell_count { panel.paper_at(cell) == target[cell] }
  claim if panel.guides.is_empty() { result == 0 }

  var right = 0
  for cell in 0..cell_count {
    if is_right(panel, target, cell) { right += 1 }
  }

  right
}

// There are 10,000 cells, so two decimal places say the share exactly, with nothing rounded.
pub fn as_percent(right: Score) -> Text { "{right / 100}.{(right % 100).zero_pad(2)}%" }

// The ribbons that the judges give, from the lowest to the highest.
pub table Ribbon | label: Str           | least: Score {
  third          | "Third place"        | 7000
  second         | "Second place"       | 8000
  first          | "First place"        | 9000
  best           | "Best on Bay Street" | 9500
}

pub fn ribbon_for(right: Score) -> Ribbon? {
  claim match result {
    some(won) => won.least <= right
      and every other: Ribbon { other.least <= won.least or right < other.least }
    none => every other: Ribbon { right < other.least }
  }

  Ribbon.all.last_where(ribbon => ribbon.least <= right)
}

pub fn next_ribbon(right: Score) -> Ribbon? {
  claim match result {
    some(next) => right < next.least
      and every other: Ribbon { other.least <= right or next.least <= other.least }
    none => every other: Ribbon { other.least <= right }
  }

  Ribbon.all.first_where(ribbon => right < ribbon.least)
}
