// Works out where the tufts of paper go on a panel.
//
// A row is a line of equal distance from its guide. Each cell that a row crosses gets one tuft,
// which points away from the guide and is trimmed where it would run into other rows. The grid goes
// on for a margin past the edge, since the rows of a repeat that lies out there reach in from it.
import ../rules/geometry { Cell, Segment, cell_count, cells_across, is_on_panel, middle_of }
import ../rules/panel { Guide, Panel, Source }
import ../rules/paper { Paper }
import ../rules/vector { Vector, panel_size, position_of, xy }

// These are in cells. A tuft is longer than its row is deep, so it hides the next row's paste.
pub const row_depth = 2.5
const first_row = 0.6
const fan_distance = 2.0
const tuft_length = 3.5
const trim_step = 0.25

// No tuft from farther out than this many cells is long enough to reach the panel.
const margin = 4

// `site` numbers the square that the tuft grows from. On the panel, that's its `cell`. The margin's
// squares have higher numbers, and their tufts belong to the cell where they come onto the panel.
// `heading` has a length of 1.
pub data Tuft {
  site: Int,
  cell: Cell,
  paper: Paper,
  root: Vector,
  heading: Vector,
  width: F64,
  length: F64,
}

// A tuft that has yet to be given its paper, and trimmed.
data Sprout { row: Size, root: Vector, heading: Vector, width: F64 }

// The paper in one cell, and how far that is from its guide.
pub data Patch { paper: Paper, distance: F64 }

// The rows go outward from the guides. A cell has no patch if it isn't to be painted.
pub data Fringe {
  guides: List<Guide> = [],
  patches: List<Patch?> = [],
  rows: List<List<Tuft>> = [],
}

pub fn fringe_of(panel: Panel) -> Fringe {
  // The painter is handed each cell's own paper, for its backing and for its tuft.
  claim every cell in 0..cell_count { result.patch_at(cell)?.paper == panel.paper_at(cell) }
  claim every row in result.rows {
    every tuft in row { panel.paper_at(tuft.cell) == tuft.paper }
  }

  claim result.guides == panel.guides

  offsets = List.filled_by(panel.sources.size, cell => {
    offset_from(panel.sources[cell].segment, position_of(middle_of(cell)))
  })

  patches = List.filled_by(offsets.size, cell => Patch {
    paper: panel.paper_at(cell) else panic("a panel with sources has no bare cell"),
    distance: offsets[cell].length(),
  })

  var rows = List<List<Tuft>>()
  for cell, offset in offsets {
    sprout =
      sprout_at(position_of(middle_of(cell)), offset, panel.sources[cell].segment) else continue
    plant(edit rows, sprout, cell, cell, patches)
  }

  for index, (cell, sprout) in sprouts_past_edge(panel) {
    plant(edit rows, sprout, cell_count + index, cell, patches)
  }

  Fringe { guides: panel.guides, patches: patches.map(patch => some(patch)), rows }
}

pub fn Fringe.patch_at(self, cell: Cell) -> Patch? { try @patches.get(cell) }

pub fn distance_of(row: Int) -> F64 { first_row + F64(row) * row_depth }

fn offset_from(segment: Segment, position: Vector) -> Vector {
  position.away_from(position_of(segment.from), position_of(segment.to))
}

// `offset` is the way to a square's middle from the closest spot on the segment.
fn sprout_at(middle: Vector, offset: Vector, segment: Segment) -> Sprout? {
  spot = middle - offset
  is_round_an_end =
    [segment.from, segment.to].any(end => (position_of(end) - spot).length() < 0.001)
  row = try row_for(offset, is_round_an_end)
  heading = offset / offset.length()
  Sprout { row, root: spot + heading * distance_of(row), heading, width: 1.0 / steepness(offset) }
}

// The sprouts in the margin that come onto a cell of their own paper, each with that cell.
fn sprouts_past_edge(panel: Panel) -> List<(Cell, Sprout)> {
  sources = sources_past_edge(panel)
  var sprouts = List<(Cell, Sprout)>()
  for middle in margin_middles() {
    source = sources.min_by(source => offset_from(source.segment, middle).length()) else break
    sprout = sprout_at(middle, offset_from(source.segment, middle), source.segment) else continue
    paper = panel.guides[source.guide].paper
    cell = cells_entered(sprout).first_where(cell => panel.paper_at(cell) == paper) else continue
    sprouts.push((cell, sprout))
  }

  sprouts
}

// Rows come in only from a segment that sticks out, and only through edge cells that it has won.
fn sources_past_edge(panel: Panel) -> List<Source> {
  var sources = List<Source>()
  for cell, source in panel.sources {
    is_at_edge =
      [cell % cells_across, cell / cells_across].any(at => at == 0 or at == cells_across - 1)
    sticks_out = not (is_on_panel(source.segment.from) and is_on_panel(source.segment.to))
    if is_at_edge and sticks_out and not sources.has(source) { sources.push(source) }
  }

  sources
}

fn margin_middles() -> List<Vector> {
  var middles = List<Vector>()
  for y in -margin..cells_across + margin {
    for x in -margin..cells_across + margin {
      if 0 <= x < cells_across and 0 <= y < cells_across { continue }
      middles.push(xy(F64(x) + 0.5, F64(y) + 0.5))
    }
  }

  middles
}

// The cells under the first bit of a sprout that's on the panel. It may graze a border there.
fn cells_entered(sprout: Sprout) -> List<Cell> {
  var length = 2.0 * trim_step
  while length < tuft_length {
    spot = sprout.root + sprout.heading * length
    if cell_under(spot) is not none {
      return [spot, spot + sprout.heading * 0.5].filter_map(cell_under)
    }

    length += trim_step
  }

  []
}

// The row that a cell has a tuft for, if any. The first row fans out so widely round the end of a
// guide that it needs more tufts there, and it gets them from the cells under its tips.
fn row_for(offset: Vector, is_fanned: Bool) -> Size? {
  row = ((offset.length() - first_row) / row_depth).round().to_int_clamped(0, cell_count)
  if is_on_line(offset, distance_of(row)) { return row }
  if is_fanned and is_on_line(offset, fan_distance) { return 0 }
  none
}

// A line that runs mostly up and down crosses one cell in each rank of cells, and likewise for one
// that runs mostly across. Taking just those cells spaces the tufts evenly.
fn is_on_line(offset: Vector, distance: F64) -> Bool {
  offset.length() > 0.0 and (offset.length() - distance).abs() <= 0.52 * steepness(offset)
}

fn steepness(offset: Vector) -> F64 { max(offset.x.abs(), offset.y.abs()) / offset.length() }

fn plant(edit rows: List<List<Tuft>>, sprout: Sprout, site: Int, cell: Cell, patches: [Patch]) {
  Sprout { row, root, heading, width } = sprout
  paper = patches[cell].paper
  length = trimmed_length(root, heading, Patch { paper, distance: distance_of(row) }, patches)
  while rows.size <= row { rows.push([]) }
  rows[row].push(Tuft { site, cell, paper, root, heading, width, length })
}

// A tuft ends at another color, or at the seam where rows of its own color come from the other way.
fn trimmed_length(root: Vector, heading: Vector, start: Patch, patches: [Patch]) -> F64 {
  var length = 2.0 * trim_step
  while length < tuft_length {
    // A tuft can start off the panel and come onto it, where a guide is turned past the edge.
    if cell_under(root + heading * length) is some(cell) {
      is_past_seam = patches[cell].distance < start.distance + length - 1.2
      if patches[cell].paper != start.paper or is_past_seam { break }
    }

    length += trim_step
  }

  length
}

pub fn cell_under(position: Vector) -> Cell? {
  if not (0.0 <= position.x < panel_size and 0.0 <= position.y < panel_size) { return none }
  try position.y.floor().to_int() * cells_across + try position.x.floor().to_int()
}
