import crc { crc32 }
import ../rules/helpers { pinned }
import ../rules/panel { Panel }

const first_designs = 2 * motif_count

test "the designer's own strokes match the design perfectly" {
  design = numbered(each(1..=motif_count))
  var panel = Panel()
  panel.set_guides(design.strokes.map(stroke => stroke.guide()))
  expect score(panel, design.target) == 10_000
}

test "a design has a handful of colors, each of which shows and none of which wins a ribbon alone" {
  design = numbered(each(1..=first_designs))
  expect 4 <= design.strokes.size <= 6 and Set.of(design.papers()).size == design.strokes.size
  for paper in design.papers() {
    expect 30 <= design.target.count(wanted => wanted == paper) < 7000
  }
}

test "a number always gives the same design, and its motif comes back changed" {
  expect numbered(4) == numbered(4)
  expect numbered(13).motif == numbered(4).motif
  expect numbered(13).strokes.map(stroke => stroke.points)
    != numbered(4).strokes.map(stroke => stroke.points)
}

test "the last design can be made" { expect numbered(last_number).motif == :mask }

// Saved guides and best scores are measured against the designs, so a design must never change.
// This has a fingerprint for each, in order, with a round of motifs on each line. If one differs,
// mend the code and not the file.
const fingerprints: [u8] = embed "fingerprints.txt"

// It covers the hints, and the paper in every cell.
fn fingerprint(design: Design) -> Text {
  var text: Text = design.motif.name
  for stroke in design.strokes {
    text.add(" {stroke.paper.name} {stroke.fold.name}")
    for point in stroke.points { text.add(" {point.x},{point.y}") }
  }

  for paper in design.target { text.add(" {paper.name}") }
  crc32(0, text).hex(8)
}

test "every design is just as it was first published" {
  set_time_limit(120s)
  published = fingerprints.utf8_lossy().lines().flat_map(line => line.words().list())
  expect published.size == last_number

  var changed = List<Int>()
  for number in each(1..=motif_count)..=last_number by motif_count {
    if fingerprint(numbered(number)) != published[number - 1] { changed.push(number) }
  }

  expect changed == []
}

test "a player can lay every hint exactly, by pinning its corners" {
  set_time_limit(120s)
  var missed = List<Int>()
  for number in each(1..=motif_count)..=last_number by motif_count {
    hints = numbered(number).strokes
    if hints.any(hint => pinned(hint.points).stroke(hint.paper, hint.fold) != hint) {
      missed.push(number)
    }
  }

  expect missed == []
}
