// An adjustment that's under way: what it has hold of, and the stroke that letting go would give.
import ./adjust { Handle, Refusal, bent, handles_of, has_shape_of, moved }
import ./geometry { Gap, gap, steps_across, steps_per_cell }
import ./repeat { Turn, mirrored, turned }
import ./stroke { Stroke, joined }
import ./vector { Vector, xy }

// The whole guide is held by one of its copies, which is the stroke turned and then perhaps
// mirrored.
pub type Grip = handle(Handle) | whole(turn: Turn, is_mirrored: Bool)

pub const as_drawn = Grip.whole(:by_0, false)

// What a press takes hold of, if it can take a handle from `reach` cells away.
pub fn grip_at(stroke: Stroke, press: Vector, reach: F64) -> Grip {
  distances =
    handles_of(stroke).map(handle => (handle, (handle.position_on(stroke) - press).length()))
  if distances.min_by(it => it.1) is some((handle, distance)) and distance <= reach {
    :handle(handle)
  } else {
    nearest_copy(stroke, press)
  }
}

// It's measured in whole numbers, as the cells are, so the stroke as drawn wins every tie.
fn nearest_copy(stroke: Stroke, press: Vector) -> Grip {
  point = press.nearest_point()
  var nearest = as_drawn, least: Gap? = none
  for turn in Turn.all.filter(turn => stroke.fold.has(turn)) {
    path = stroke.points.map(corner => turned(corner, turn))
    for is_mirrored in [false, stroke.fold.is_mirrored] {
      for segment in joined(if is_mirrored { path.map(mirrored) } else { path }) {
        distance = gap(point, segment)
        if least is some(known) and not distance.is_less(known) { continue }
        nearest = :whole(turn, is_mirrored)
        least = distance
      }
    }
  }

  nearest
}

// `refusal` says why the handle is staying behind, if it is.
pub type Drag {
  pub readonly start: Stroke,
  pub readonly grip: Grip,
  pub readonly stroke: Stroke,
  pub readonly refusal: Refusal? = none,
}
  // However the hand wanders, it changes no paper or repeat, and only a handle changes the shape.
  claim @stroke.paper == @start.paper and @stroke.fold == @start.fold
  claim @grip is :handle(_) or has_shape_of(@stroke, @start)

pub fn Drag.new(start: Stroke, grip: Grip) -> Drag {
  claim result.stroke == start

  Drag { start, grip, stroke: start }
}

// `offset` is the whole way from where the drag began, so that roundings never add up.
pub fn Drag.pull(edit self, offset: Vector) {
  claim @start == old @start and @grip == old @grip

  @refusal = none
  @stroke = pulled(@start, @grip, offset) catch refusal {
    @refusal = refusal
    return
  }
}

// What a handle of the starting stroke has become, since a new corner renumbers those after it.
pub fn Drag.renumbered(self, handle: Handle) -> Handle {
  :handle(:midway(split)) = @grip else return handle
  if @stroke == @start { return handle }
  match handle {
    :midway(index) if index == split => :corner(index + 1)
    :midway(index) if index > split => :midway(index + 1)
    :corner(index) if index > split => :corner(index + 1)
    else => handle
  }
}

fn pulled(stroke: Stroke, grip: Grip, offset: Vector) -> Stroke fails Refusal {
  match grip {
    :whole(turn, is_mirrored) => {
      unmirrored = if is_mirrored { xy(-offset.x, offset.y) } else { offset }
      way = unmirrored.turned(-F64(turn.degrees).to_radians())
      moved(stroke, in_steps(way.x), in_steps(way.y))
    }
    :handle(handle) => {
      from = handle.position_on(stroke)
      to = (from + offset).kept_on_panel().nearest_point()
      if to == from.nearest_point() { stroke } else { bent(stroke, handle, to) }
    }
  }
}

// No stroke has room to move farther than the panel is wide.
fn in_steps(cells: F64) -> Int {
  (cells * F64(steps_per_cell)).round().to_int_clamped(-steps_across, steps_across)
}
