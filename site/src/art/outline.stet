// Smooths the staircases out of a design's borders, so that it looks drawn by hand.
//
// The corners of the cells make a net. Each corner along a border is eased toward its neighbors on
// that border, which moves it by less than a cell.
import ../rules/geometry { Cell, cell_count, cells_across }
import ../rules/score { Target }
import ../rules/vector { Vector, xy }

const corners_across = cells_across + 1
const easings = 5

// Each edge joins two corners, and lies between cells of different colors.
pub type Outline { corners: List<Vector>, edges: List<(Int, Int)> }

pub fn Outline.new(target: Target) -> Outline {
  edges = edges_of(target)
  var corners = List.filled_by(corners_across * corners_across, corner => {
    xy(F64(corner % corners_across), F64(corner / corners_across))
  })

  var neighbors = Map<Int, List<Int>>()
  for (from, to) in edges {
    neighbors.get_or_insert(from, []).push(to)
    neighbors.get_or_insert(to, []).push(from)
  }

  // A corner stays put where borders meet, or where one reaches the panel's edge.
  for _ in 0..easings {
    before = copy corners
    for corner, beside in neighbors {
      if beside is [a, b] {
        corners[corner] = before[corner] * 0.5 + (before[a] + before[b]) * 0.25
      }
    }
  }

  Outline { corners, edges }
}

fn top_left(cell: Cell) -> Int { cell / cells_across * corners_across + cell % cells_across }

fn edges_of(target: Target) -> List<(Int, Int)> {
  var edges = List<(Int, Int)>()
  for cell in 0..cell_count {
    corner = top_left(cell)
    if cell % cells_across > 0 and target[cell - 1] != target[cell] {
      edges.push((corner, corner + corners_across))
    }

    if cell >= cells_across and target[cell - cells_across] != target[cell] {
      edges.push((corner, corner + 1))
    }
  }

  edges
}

pub fn Outline.lines(self) -> List<(Vector, Vector)> {
  @edges.map(((from, to)) => (@corners[from], @corners[to]))
}
