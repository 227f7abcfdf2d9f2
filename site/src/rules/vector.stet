import ./geometry { Point, cells_across, overhang, steps_across, steps_per_cell }

// A position or a direction, in cells from the panel's top left corner, with y pointing down.
// Pointers and pictures use these. The rules that decide colors use whole Points.
pub data Vector { x: F64 = 0.0, y: F64 = 0.0 }
pub Vector is vector

pub const panel_size = F64(cells_across)
pub const center = Vector { x: panel_size / 2.0, y: panel_size / 2.0 }

pub fn xy(x: F64, y: F64) -> Vector { Vector { x, y } }

pub fn position_of(point: Point) -> Vector { xy(F64(point.x), F64(point.y)) / F64(steps_per_cell) }

pub fn Vector.dot(self, other: Vector) -> F64 { @x * other.x + @y * other.y }
pub fn Vector.length(self) -> F64 { @dot(self).sqrt() }

// Turns clockwise, by an angle in radians.
pub fn Vector.turned(self, angle: F64) -> Vector {
  xy(@x * angle.cos() - @y * angle.sin(), @x * angle.sin() + @y * angle.cos())
}

pub fn Vector.kept_on_panel(self) -> Vector {
  xy(@x.clamp(0.0, panel_size), @y.clamp(0.0, panel_size))
}

pub fn Vector.nearest_point(self) -> Point { Point { x: in_steps(@x), y: in_steps(@y) } }

fn in_steps(cells: F64) -> Int {
  (cells * F64(steps_per_cell)).round().to_int_clamped(-overhang, steps_across + overhang)
}

// The way to here from the closest spot on the line between `from` and `to`.
pub fn Vector.away_from(self, from: Vector, to: Vector) -> Vector {
  span = to - from
  if span.dot(span) == 0.0 { return self - from }
  share = ((self - from).dot(span) / span.dot(span)).clamp(0.0, 1.0)
  self - (from + span * share)
}
