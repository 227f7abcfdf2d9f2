// Follows each press on any screen, from its pointer coming down to its click.
import browser
import ./double_press
import ./late_taps
import ./press as presses { press_behind }

// The events are in the order that they come. All but the last are heard before any control's.
pub fn listen_to_presses() {
  document.on_pointerdown(event => presses.record(event), capture: true)
  document.on_pointerup(event => late_taps.expect_click(event), capture: true)
  document.on_mousedown(event => hear_button(event), capture: true)
  document.on_click(event => hear_click(event), capture: true)
  window.on_click(event => finish_click(event))
  await until false
}

// This is the event that would move the focus.
fn hear_button(event: MouseEvent) {
  late_taps.begin_click(press_behind(event))
  if double_press.strays(event) { event.prevent_default() }
}

// A key's click has a count of 0, and never strays.
fn hear_click(event: MouseEvent) {
  if event.detail > 0 and double_press.strays(event) {
    event.prevent_default()
    event.stop_propagation()
    finish_click(event)
  } else {
    double_press.count(event)
  }
}

// This comes after the control has done its work, or in place of that.
fn finish_click(event: MouseEvent) {
  press = press_behind(event)
  presses.forget_before(press)
  late_taps.finish_click(press)
}
