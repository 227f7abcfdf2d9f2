// Tells a new press on a guide's picture from the rest of a double one.
import ../rules/vector { Vector, xy }

// These are in milliseconds and pixels. The pictures are farther apart than a finger strays.
const longest_pause = 600.0
const farthest_stray = 30.0

// A press of a key has no spot. `count` is how many clicks in a row the browser makes it.
pub type Press { pub readonly index: Size, time: F64, spot: Vector?, count: Int }

// The time is the event's own, since a removal can keep the page busy for over a second.
pub fn Press.new(index: Size, event: PointerEvent) -> Press {
  spot = if event.click_count == 0 { none } else { xy(event.client_x, event.client_y) }
  Press { index, time: event.time_stamp, spot, count: event.click_count }
}

// A browser counts a mouse's clicks, but never keys, and not always taps.
pub fn Press.repeats(self, last: Press?) -> Bool {
  if @count > 1 { return true }
  earlier = last else return false
  is_near =
    @spot is some(here) and earlier.spot is some(there) and (here - there).length() < farthest_stray
  @time - earlier.time < longest_pause and (@index == earlier.index or is_near)
}
