// Works out where the tufts of paper go on a panel.
//
// A row is a line of equal distance from its guide. Each cell that a row crosses gets one tuft,
// which points away from the guide and is trimmed where it would run into other rows.
import ../rules/geometry { Cell, cell_count, cells_across, middle_of }
import ../rules/panel { Guide, Panel }
import ../rules/paper { Paper }
import ../rules/vector { Vector, panel_size, position_of }

// These are in cells. A tuft is longer than its row is deep, so it hides the next row's paste.
pub const row_depth = 2.5
const first_row = 0.6
const fan_distance = 2.0
const tuft_length = 3.5
const trim_step = 0.25

// `heading` has a length of 1.
pub data Tuft { cell: Cell, paper: Paper, root: Vector, heading: Vector, width: F64, length: F64 }

// The paper in one cell, and how far that is from its guide.
pub data Patch { paper: Paper, distance: F64 }

// The rows go outward from the guides. A cell has no patch if it isn't to be painted.
pub data Fringe {
  guides: List<Guide> = [],
  patches: List<Patch?> = [],
  rows: List<List<Tuft>> = [],
}

pub fn fringe_of(panel: Panel) -> Fringe {
  // The painter is handed each cell's own paper, for its backing and for its tuft.
  claim every cell in 0..cell_count { result.patch_at(cell)?.paper == panel.paper_at(cell) }
  claim every row in result.rows {
    every tuft in row { panel.paper_at(tuft.cell) == tuft.paper }
  }

  claim result.guides == panel.guides

  offsets = List.filled_by(panel.sources.size, cell => offset_from_guide(panel, cell))
  patches = List.filled_by(offsets.size, cell => Patch {
    paper: panel.paper_at(cell) else panic("a panel with sources has no bare cell"),
    distance: offsets[cell].length(),
  })

  var rows = List<List<Tuft>>()
  for cell, offset in offsets {
    row = row_for(offset, is_round_an_end(panel, cell, offset)) else continue
    while rows.size <= row { rows.push([]) }
    rows[row].push(tuft_in(cell, offset, distance_of(row), patches))
  }

  Fringe { guides: panel.guides, patches: patches.map(patch => some(patch)), rows }
}

pub fn Fringe.patch_at(self, cell: Cell) -> Patch? { try @patches.get(cell) }

pub fn distance_of(row: Int) -> F64 { first_row + F64(row) * row_depth }

fn offset_from_guide(panel: Panel, cell: Cell) -> Vector {
  segment = panel.sources[cell].segment
  position_of(middle_of(cell)).away_from(position_of(segment.from), position_of(segment.to))
}

fn is_round_an_end(panel: Panel, cell: Cell, offset: Vector) -> Bool {
  segment = panel.sources[cell].segment
  spot = position_of(middle_of(cell)) - offset
  [segment.from, segment.to].any(end => (position_of(end) - spot).length() < 0.001)
}

// The row that a cell has a tuft for, if any. The first row fans out so widely round the end of a
// guide that it needs more tufts there, and it gets them from the cells under its tips.
fn row_for(offset: Vector, is_fanned: Bool) -> Size? {
  row = ((offset.length() - first_row) / row_depth).round().to_int_clamped(0, cell_count)
  if is_on_line(offset, distance_of(row)) { return row }
  if is_fanned and is_on_line(offset, fan_distance) { return 0 }
  none
}

// A line that runs mostly up and down crosses one cell in each rank of cells, and likewise for one
// that runs mostly across. Taking just those cells spaces the tufts evenly.
fn is_on_line(offset: Vector, distance: F64) -> Bool {
  offset.length() > 0.0 and (offset.length() - distance).abs() <= 0.52 * steepness(offset)
}

fn steepness(offset: Vector) -> F64 { max(offset.x.abs(), offset.y.abs()) / offset.length() }

fn tuft_in(cell: Cell, offset: Vector, row_distance: F64, patches: [Patch]) -> Tuft {
  (paper, heading) = (patches[cell].paper, offset / offset.length())
  root = position_of(middle_of(cell)) - offset + heading * row_distance
  length = trimmed_length(root, heading, Patch { paper, distance: row_distance }, patches)
  Tuft { cell, paper, root, heading, width: 1.0 / steepness(offset), length }
}

// A tuft ends at another color, or at the seam where rows of its own color come from the other way.
fn trimmed_length(root: Vector, heading: Vector, start: Patch, patches: [Patch]) -> F64 {
  var length = 2.0 * trim_step
  while length < tuft_length {
    // A tuft can start off the panel and come onto it, where a guide is turned past the edge.
    if cell_under(root + heading * length) is some(cell) {
      is_past_seam = patches[cell].distance < start.distance + length - 1.2
      if patches[cell].paper != start.paper or is_past_seam { break }
    }

    length += trim_step
  }

  length
}

pub fn cell_under(position: Vector) -> Cell? {
  if not (0.0 <= position.x < panel_size and 0.0 <= position.y < panel_size) { return none }
  try position.y.floor().to_int() * cells_across + try position.x.floor().to_int()
}
