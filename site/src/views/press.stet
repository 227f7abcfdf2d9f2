// A log of the presses on the page, by which a click is matched to the press that made it. A busy
// page may have heard later presses in between.
import browser
import ../rules/vector { Vector, xy }

// Presses are numbered in the order that they come down. The time is in milliseconds, and the spot
// in pixels.
pub data Press { number: Int = 0, time: F64 = 0.0, spot: Vector = Vector {} }

// When an event with this stamp happened. A test that chooses the pauses between taps fakes it.
pub port PressClock {
  time_of(stamp: F64) -> F64
}

// The time is the event's own, since a removal can keep the page busy for over a second.
pub data Stamps {}

pub Stamps is PressClock {
  fn time_of(self, stamp: F64) -> F64 { stamp }
}

// These go back to the last one that was clicked, oldest first.
var presses: List<Press> = []
pub live latest = @presses.last() else Press {}

pub fn record(event: MouseEvent) {
  @presses.push(Press {
    number: @latest.number + 1,
    time: PressClock.time_of(event.time_stamp),
    spot: xy(event.client_x, event.client_y),
  })
}

pub fn press_behind(event: MouseEvent) -> Press {
  time = PressClock.time_of(event.time_stamp)
  @presses.last_where(press => press.time <= time) else @latest
}

pub fn forget_before(clicked: Press) { @presses.retain(press => press.number >= clicked.number) }

pub fn target_of(event: MouseEvent) -> Element? { event.target?.as<Element>() }
