// How new rows spread over the old when a panel changes.
import ./fringe { Fringe, Patch, row_depth }

// These are in cells a second, and seconds.
const slowest_speed = 16.0
const longest_time = 1.6

// A row takes this many cells of the front's travel to reach its full length.
pub const sprouting = 2.0 * row_depth

// `fresh` is the part of the new fringe that differs from the old. The front is a distance from the
// guides, and it moves from `start` to `end`.
pub type Growth { pub readonly fresh: Fringe, start: F64, end: F64 }

// Gives none if there's nothing to grow.
pub fn growth_between(before: Fringe, after: Fringe) -> Growth? {
  patches = List.filled_by(after.patches.size, cell => {
    if before.patch_at(cell) == after.patch_at(cell) { none } else { after.patch_at(cell) }
  })

  distances = patches.filter_map(patch => patch?.distance)
  rows = after.rows.map(row => row.filter(tuft => patches[tuft.cell] is not none))
  Growth {
    fresh: Fringe { guides: after.guides, patches, rows },
    start: try distances.min(),
    end: try distances.max() + sprouting,
  }
}

// Gives none once the growth is over.
pub fn Growth.front_after(self, seconds: F64) -> F64? {
  front = @start + seconds * max(slowest_speed, (@end - @start) / longest_time)
  if front < @end { front } else { none }
}
