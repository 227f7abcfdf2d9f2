// A press can change the screen or move things about, so the rest of a double press could land on
// anything. This drops it, on every screen.
import browser
import ../rules/vector { Vector, xy }

// These are in milliseconds and pixels. The pictures are farther apart than a finger strays.
const longest_pause = 600.0
const farthest_stray = 30.0

// `count` is how many clicks in a row the browser makes it.
data Press { time: F64, spot: Vector, count: Int }

// When an event with this stamp happened. A test that chooses the pauses between taps fakes it.
pub port PressClock {
  time_of(stamp: F64) -> F64
}

// The time is the event's own, since a removal can keep the page busy for over a second.
pub data Stamps {}

pub Stamps is PressClock {
  fn time_of(self, stamp: F64) -> F64 { stamp }
}

fn press_of(event: MouseEvent) -> Press {
  time = PressClock.time_of(event.time_stamp)
  Press { time, spot: xy(event.client_x, event.client_y), count: event.detail }
}

// A browser's count goes on through a whole run, so it tells only of the press that comes next.
fn Press.repeats(self, counted: Press, is_next: Bool) -> Bool {
  (is_next and @count > 1)
    or (@time - counted.time <= longest_pause and (@spot - counted.spot).length() <= farthest_stray)
}

// A press on a control that wasn't dropped. Its time and spot are those of letting go.
data Counted { control: Element, lift: Press, presses_since: Int = 0 }

// Whether the rest of a double press on this control has to leave the target alone.
fn spares(control: Element, target: Element) -> Bool {
  // Each panel has arrows of its own, so a run of presses on one is known by its name.
  is_run_on_arrow = target.closest(".neighbor") is some(arrow)
    and arrow.get_attribute("aria-label") == control.get_attribute("aria-label")

  // A control has gone if it changed the screen, closed the help or put a guide down.
  has_moved_things = not control.is_connected or control.matches(".single-press")
  (has_moved_things and not is_run_on_arrow) or target.closest("#panel, .clear") is not none
}

// This is true if the latest press is to do nothing.
pub var is_stray = false

pub view DoublePressGuard() {
  var counted: Counted? = none
  var last_lift: Press? = none

  fn strays(event: MouseEvent) -> Bool {
    @counted is some(counted)
      and press_of(event).repeats(counted.lift, is_next: counted.presses_since == 1)
      and event.target?.as<Element>() is some(target)
      and spares(counted.control, target)
  }

  fn hear_pointer(event: MouseEvent) {
    if edit @counted is some(counted) { counted.presses_since += 1 }
    @is_stray = strays(event)
    if @is_stray { event.stop_propagation() }
  }

  // Only this event has the count, and it's the one that would move the focus. The panel has to
  // hear it, since it may have begun to follow the pointer.
  fn hear_button(event: MouseEvent) {
    if event.detail > 1 and strays(event) { @is_stray = true }
    if @is_stray { event.prevent_default() }
  }

  // A key's click has a count of 0, and never strays.
  fn hear_click(event: MouseEvent) {
    if event.detail == 0 {
      @counted = none
    } else if @is_stray {
      event.prevent_default()
      event.stop_propagation()
    } else if event.target?.as<Element>()?.closest("a, button, dialog") is some(control) {
      @counted = @last_lift.map(lift => Counted { control, lift })
    }
  }

  task listen {
    document.on_pointerdown(event => hear_pointer(event), capture: true)
    document.on_mousedown(event => hear_button(event), capture: true)
    document.on_pointerup(event => @last_lift = press_of(event), capture: true)
    document.on_click(event => hear_click(event), capture: true)
    await until false
  }
}
