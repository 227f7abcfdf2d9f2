// A press can change the screen or move things about, so the rest of a double press could land on
// anything. This drops it, on every screen.
//
// A busy page hears a tap's click only after all of the later touches. So each click is matched to
// its own press, and the panel is told which taps are still to be heard.
import browser
import ../rules/vector { Vector, xy }

// These are in milliseconds and pixels. The pictures are farther apart than a finger strays.
const longest_pause = 600.0
const farthest_stray = 30.0

// Presses are numbered in the order that they come down.
pub data Press { number: Int = 0, time: F64 = 0.0, spot: Vector = Vector {} }

// When an event with this stamp happened. A test that chooses the pauses between taps fakes it.
pub port PressClock {
  time_of(stamp: F64) -> F64
}

// The time is the event's own, since a removal can keep the page busy for over a second.
pub data Stamps {}

pub Stamps is PressClock {
  fn time_of(self, stamp: F64) -> F64 { stamp }
}

// `clicks` is how many in a row the browser makes it. That goes on through a whole run, so it tells
// only of the press that comes next.
fn Press.repeats(self, counted: Press, clicks: Int) -> Bool {
  // A screen reader may click with no new press at all.
  if @number == counted.number { return false }
  (clicks > 1 and @number == counted.number + 1)
    or (@time - counted.time <= longest_pause and (@spot - counted.spot).length() <= farthest_stray)
}

// The last press on a control that wasn't dropped. Its time is that of letting go.
data Counted { control: Element, press: Press }

var counted: Counted? = none

// These go back to the last one that was clicked, oldest first.
var presses: List<Press> = []
pub live latest = @presses.last() else Press {}

// These are the taps off the panel whose clicks are still to come.
pub var unheard: List<Press> = []

pub fn repeats_counted(press: Press, clicks: Int = 1) -> Bool {
  @counted is some(counted) and press.repeats(counted.press, clicks)
}

// Whether the rest of a double press on this control has to leave the target alone.
fn spares(control: Element, target: Element) -> Bool {
  // Each panel has arrows of its own, so a run of presses on one is known by its name.
  is_run_on_arrow = target.closest(".neighbor") is some(arrow)
    and arrow.get_attribute("aria-label") == control.get_attribute("aria-label")

  // A control has gone if it changed the screen, closed the help or put a guide down.
  has_moved_things = not control.is_connected or control.matches(".single-press")
  (has_moved_things and not is_run_on_arrow) or target.closest("#panel, .clear") is not none
}

fn press_behind(event: MouseEvent) -> Press {
  time = PressClock.time_of(event.time_stamp)
  @presses.last_where(press => press.time <= time) else @latest
}

fn strays(event: MouseEvent) -> Bool {
  (@counted, target_of(event)) is (some(counted), some(target))
    and repeats_counted(press_behind(event), clicks: event.detail)
    and spares(counted.control, target)
}

fn target_of(event: MouseEvent) -> Element? { event.target?.as<Element>() }

fn hear_pointer(event: MouseEvent) {
  time = PressClock.time_of(event.time_stamp)
  @presses.push(Press {
    number: @latest.number + 1,
    time,
    spot: xy(event.client_x, event.client_y),
  })
}

fn hear_lift(event: browser.PointerEvent) {
  if event.pointer_type != "mouse" and target_of(event)?.closest("#panel") is none {
    @unheard.push(@latest)
    give_up()
  }
}

// No click comes after a long press, or from a button that's disabled.
action give_up() {
  restart if running

  await sleep(300ms)
  @unheard.clear()
}

// This is the event that would move the focus.
fn hear_button(event: MouseEvent) {
  number = press_behind(event).number
  @unheard.retain(tap => tap.number >= number)
  if strays(event) { event.prevent_default() }
}

// A key's click has a count of 0, and never strays.
fn hear_click(event: MouseEvent) {
  if event.detail == 0 {
    @counted = none
  } else if strays(event) {
    event.prevent_default()
    event.stop_propagation()
    finish_click(event)
  } else if target_of(event)?.closest("a, button, dialog") is some(control) {
    time = PressClock.time_of(event.time_stamp)
    @counted = Counted { control, press: Press { ..press_behind(event), time } }
  }
}

// This comes after the control has done its work.
fn finish_click(event: MouseEvent) {
  number = press_behind(event).number
  @presses.retain(press => press.number >= number)
  @unheard.retain(tap => tap.number > number)
}

task listen {
  document.on_pointerdown(event => hear_pointer(event), capture: true)
  document.on_pointerup(event => hear_lift(event), capture: true)
  document.on_mousedown(event => hear_button(event), capture: true)
  document.on_click(event => hear_click(event), capture: true)
  window.on_click(event => finish_click(event))
  await until false
}
