// A press can change the screen or move things about, so the rest of a double press could land on
// anything. This decides when it's dropped.
import browser
import ./press { Press, PressClock, press_behind, target_of }

// These are in milliseconds and pixels. The pictures are farther apart than a finger strays.
const longest_pause = 600.0
const farthest_stray = 30.0

// An element asks for these with `data-double-press={asks_for([…])}`.
pub type Care =
  // A press on it moves things about, so the rest of a double press is dropped wherever it lands.
  // A control that goes away when it's pressed needn't ask.
  | drop_what_follows
  // The rest of a double press on any control is kept from it.
  | shield
  // A run of presses on it all count, even if each replaces it with another that has its label.
  | count_each_press

pub fn asks_for(cares: [Care]) -> Text { cares.map(care => care.name).join(" ") }

fn asking_for(care: Care) -> Text { "[data-double-press~={care.name}]" }

// The last press on a control that wasn't dropped. Its time is that of letting go.
data Counted { control: Element, press: Press }

var counted: Counted? = none

// A key's click has a count of 0, and begins no double press.
pub fn count(click: MouseEvent) {
  if click.detail == 0 {
    @counted = none
  } else if target_of(click)?.closest("a, button, dialog") is some(control) {
    time = PressClock.time_of(click.time_stamp)
    @counted = Counted { control, press: Press { ..press_behind(click), time } }
  }
}

// Whether this is the rest of a double press, and has landed on something that it mustn't press.
pub fn strays(event: MouseEvent) -> Bool {
  (@counted, target_of(event)) is (some(counted), some(target))
    and is_rest(press_behind(event), clicks: event.detail)
    and spares(counted.control, target)
}

// Whether this is the rest of a double press, wherever it has landed.
pub fn is_rest(press: Press, clicks: Int = 1) -> Bool {
  @counted is some(counted) and repeats(press, counted.press, clicks)
}

// `clicks` is how many in a row the browser makes it. That goes on through a whole run, so it tells
// only of the press that comes next.
fn repeats(press: Press, first: Press, clicks: Int) -> Bool {
  // A screen reader may click with no new press at all.
  if press.number == first.number { return false }
  is_second_click = clicks > 1 and press.number == first.number + 1
  is_near = (press.spot - first.spot).length() <= farthest_stray
  is_second_click or (is_near and press.time - first.time <= longest_pause)
}

// Whether the rest of a double press on this control has to leave the target alone.
fn spares(control: Element, target: Element) -> Bool {
  is_run = target.closest(asking_for(:count_each_press)) is some(again)
    and again.get_attribute("aria-label") == control.get_attribute("aria-label")

  // A control has gone if it changed the screen, closed the help or put a guide down.
  has_moved_things = not control.is_connected or control.matches(asking_for(:drop_what_follows))
  (has_moved_things and not is_run) or target.closest(asking_for(:shield)) is not none
}
