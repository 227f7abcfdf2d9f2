// Reads pictures back, and compares them with a panel's cells.
import gzip
import test_tabs { TestColor }
import ../rules/geometry { Cell, gap, middle_of }
import ../rules/panel { Panel }
import ../rules/paper { Paper }
import ./color { Color, color_of }

// What a tuft's shadow darkens toward.
const shadow = Color { red: 30, green: 0, blue: 20 }

fn dot(a: Color, b: Color) -> F64 { a.red * b.red + a.green * b.green + a.blue * b.blue }

// Whether the pixel could be this paper, in some light and under some depth of shadow.
pub fn looks_like(pixel: TestColor, paper: Paper) -> Bool {
  seen = Color { red: F64(pixel.r), green: F64(pixel.g), blue: F64(pixel.b) }
  for percent in 62..=136 by 2 {
    lit = color_of(paper).lit(F64(percent) / 100.0)
    depth = (dot(seen - lit, shadow - lit) / dot(shadow - lit, shadow - lit)).clamp(0.0, 0.6)
    miss = seen - (lit + (shadow - lit) * depth)
    if pixel.a == 255 and dot(miss, miss) < 12.0 * 12.0 { return true }
  }

  false
}

// Whether a cell that touches this one, if only at a corner, has another paper.
pub fn is_on_border(cell: Cell, paper_in: fn(Cell) -> Paper?) -> Bool {
  (column, row) = (cell % 100, cell / 100)
  for y in max(row - 1, 0)..=min(row + 1, 99) {
    for x in max(column - 1, 0)..=min(column + 1, 99) {
      if paper_in(100 * y + x) != paper_in(cell) { return true }
    }
  }

  false
}

// Strands are shaded, so where nine cells look just the same, there's only the backing.
fn is_flat(pixels: [TestColor], cell: Cell) -> Bool {
  0 < cell % 100 < 99
    and 0 < cell / 100 < 99
    and [-101, -100, -99, -1, 1, 99, 100, 101].all(step => pixels[cell + step] == pixels[cell])
}

// Looks at the middle of every cell. None may be bare, and each must show its own paper, unless
// it's within a cell of a cord. Strands can overhang a border, so `most_overhung` is the share of
// the cells along borders that may be wrong.
pub fn expect_fringe(panel: Panel, color_at: fn(F64, F64) -> TestColor, most_overhung: F64 = 0.03) {
  pixels = List.filled_by(10_000, cell => color_at(F64(cell % 100) + 0.5, F64(cell / 100) + 0.5))
  var wrong = List<(Int, Int)>(), bordering = 0, overhung = 0
  for cell, source in panel.sources {
    (column, row) = (cell % 100, cell / 100)
    pixel = pixels[cell]
    is_right = looks_like(pixel, panel.guides[source.guide].paper)
    to_cord = gap(middle_of(cell), source.segment)
    if pixel.a < 255 or is_flat(pixels, cell) {
      wrong.push((column, row))
    } else if to_cord.top <= 4 * to_cord.bottom {
      continue
    } else if is_on_border(cell, other => panel.paper_at(other)) {
      bordering += 1
      if not is_right { overhung += 1 }
    } else if not is_right {
      wrong.push((column, row))
    }
  }

  expect panel.sources.size == 10_000 and wrong == []
  expect F64(overhung) <= most_overhung * F64(bordering)
}

pub type Picture { pub readonly width: Int, pub readonly height: Int, pixels: List<u8> }

// It reads only the kind that a canvas writes, which has four bytes to a pixel.
pub fn read_png(file: [u8]) -> Picture {
  expect file[1..4] == "PNG".bytes and file[24..29] == [8, 6, 0, 0, 0]
  (width, height) = (number_at(file, 16), number_at(file, 20))
  var packed = List<u8>(), at = 8
  while at < file.size {
    size = number_at(file, at)
    if file[at + 4..at + 8] == "IDAT".bytes { packed.extend(file[at + 8..at + 8 + size]) }
    at += size + 12
  }

  lines = gzip.decompress(packed, format: :zlib)
  stride = 4 * width
  var pixels = List<u8>()
  for row, line in lines.chunks(stride + 1) {
    for column, byte in line[1..] {
      left = if column >= 4 { pixels[pixels.size - 4] } else { 0 }
      above = if row > 0 { pixels[pixels.size - stride] } else { 0 }
      corner = if column >= 4 and row > 0 { pixels[pixels.size - stride - 4] } else { 0 }
      pixels.push(u8.wrap(Int(byte) + predicted(line[0], left, above, corner)))
    }
  }

  Picture { width, height, pixels }
}

fn number_at(file: [u8], at: Int) -> Int { file.be32(at) else panic("the PNG is cut short") }

fn predicted(filter: u8, left: Int, above: Int, corner: Int) -> Int {
  match filter {
    0 => 0
    1 => left
    2 => above
    3 => (left + above) / 2
    else => [left, above, corner].min_by(byte => (left + above - corner - byte).abs()) else 0
  }
}

// The position is in cells.
pub fn Picture.color_at(self, x: F64, y: F64) -> TestColor {
  (column, row) = (x * F64(@width) / 100.0, y * F64(@height) / 100.0)
  at = 4 * (row.to_int_clamped(0, @height - 1) * @width + column.to_int_clamped(0, @width - 1))
  TestColor { r: @pixels[at], g: @pixels[at + 1], b: @pixels[at + 2], a: @pixels[at + 3] }
}

pub fn Picture.is_opaque(self) -> Bool { @pixels.chunks(4).all(pixel => pixel[3] == 255) }
