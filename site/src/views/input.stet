// What the panel's pointer and key events mean, in cells.
import ../rules/vector { Vector, panel_size, xy }

pub fn pointed_at(event: PointerEvent) -> Vector {
  xy(event.x, event.y) * (panel_size / event.width)
}

pub fn arrow_move(event: KeyEvent) -> Vector? {
  try arrow(event.key) * (if event.shift { 0.5 } else { 2.0 })
}

table arrow(key: Str) -> Vector? {
  "ArrowLeft"  => xy(-1, 0)
  "ArrowRight" => xy(1, 0)
  "ArrowUp"    => xy(0, -1)
  "ArrowDown"  => xy(0, 1)
  else         => none
}
