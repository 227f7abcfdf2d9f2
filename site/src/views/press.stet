// Picking a guide, removing it and putting it down all move things about, so the rest of a double
// press could land on anything. This drops it, after a press on a control that's `.single-press`.
import browser
import ../rules/vector { Vector, xy }

// These are in milliseconds and pixels. The pictures are farther apart than a finger strays.
const longest_pause = 600.0
const farthest_stray = 30.0

// `count` is how many clicks in a row the browser makes it.
data Press { time: F64, spot: Vector, count: Int }

// When an event with this stamp happened. A test that chooses the pauses between taps fakes it.
pub port PressClock {
  time_of(stamp: F64) -> F64
}

// The time is the event's own, since a removal can keep the page busy for over a second.
pub data Stamps {}

pub Stamps is PressClock {
  fn time_of(self, stamp: F64) -> F64 { stamp }
}

fn press_of(event: MouseEvent) -> Press {
  time = PressClock.time_of(event.time_stamp)
  Press { time, spot: xy(event.client_x, event.client_y), count: event.detail }
}

// A browser counts a mouse's clicks, but not always taps.
fn Press.repeats(self, earlier: Press) -> Bool {
  @count > 1
    or (@time - earlier.time < longest_pause and (@spot - earlier.spot).length() < farthest_stray)
}

pub view DoublePressGuard(would_draw: Bool) {
  // The control is the one that was last clicked, if it takes single presses.
  var control: Element? = none
  var last_lift: Press? = none
  var is_stray = false

  // The same control can be pressed again, since picking twice does no harm.
  fn strays(event: MouseEvent) -> Bool {
    (@control, @last_lift) is (some(control), some(lift))
      and press_of(event).repeats(lift)
      and not control.contains(event.target?.as<Node>())
  }

  fn hear_pointer(event: MouseEvent) {
    @is_stray = strays(event)
    if @is_stray and would_draw { drop(event) }
  }

  // Only this event has the count, and it's the one that would move the focus.
  fn hear_button(event: MouseEvent) {
    if event.detail > 1 and strays(event) { @is_stray = true }
    if @is_stray { drop(event) }
  }

  fn hear_lift(event: MouseEvent) {
    @last_lift = press_of(event)
    if not @is_stray { @control = none }
  }

  // A key's click has a count of 0, and never strays.
  fn hear_click(event: MouseEvent) {
    if event.detail == 0 {
      @control = none
    } else if @is_stray {
      drop(event)
    } else {
      @control = event.target?.as<Element>()?.closest(".single-press")
    }
  }

  task listen {
    document.on_pointerdown(event => hear_pointer(event), capture: true)
    document.on_mousedown(event => hear_button(event), capture: true)
    document.on_pointerup(event => hear_lift(event), capture: true)
    document.on_click(event => hear_click(event), capture: true)
    await until false
  }
}

fn drop(event: MouseEvent) {
  event.prevent_default()
  event.stop_propagation()
}
