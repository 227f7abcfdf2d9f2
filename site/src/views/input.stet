// What the panel's pointer and key events mean, in cells.
import browser
import ../rules/vector { Vector, panel_size, xy }

pub fn position_of(event: PointerEvent) -> Vector {
  xy(event.x, event.y) * (panel_size / event.width)
}

pub data Move { position: Vector, has_shift: Bool }

// A busy page gets one event for many moves. This gives them all, oldest first, if the browser can.
pub fn moves_of(event: PointerEvent) -> List<Move> {
  merged = if browser.event_of(event.handle)?.as<browser.PointerEvent>() is some(own)
      and own.supports("getCoalescedEvents") {
    own.get_coalesced_events()
  } else {
    []
  }

  if merged.is_empty() {
    return [Move { position: position_of(event), has_shift: event.shift }]
  }

  corner = xy(event.client_x - event.x, event.client_y - event.y)
  merged.map(move => Move {
    position: (xy(move.client_x, move.client_y) - corner) * (panel_size / event.width),
    has_shift: move.shift_key,
  })
}

pub fn arrow_move(event: KeyEvent) -> Vector? {
  try arrow(event.key) * (if event.shift { 0.5 } else { 2.0 })
}

table arrow(key: Str) -> Vector? {
  "ArrowLeft"  => xy(-1, 0)
  "ArrowRight" => xy(1, 0)
  "ArrowUp"    => xy(0, -1)
  "ArrowDown"  => xy(0, 1)
  else         => none
}
