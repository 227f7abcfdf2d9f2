// The lines that motifs are made of. They're measured in cells from the middle of the panel, and
// angles are in degrees clockwise from the top.
import math { tau }
import ../rules/vector { Vector, xy }

pub type Curve = List<Vector>

const samples = 48

pub fn polar(radius: F64, degrees: F64) -> Vector { xy(0.0, -radius).turned(degrees.to_radians()) }

// Follows `position` as its argument goes from 0 to 1.
fn sampled(position: fn(F64) -> Vector) -> Curve {
  List.filled_by(samples + 1, index => position(F64(index) / F64(samples)))
}

pub fn arc(around: Vector, radius: F64, from: F64, to: F64) -> Curve {
  sampled(share => around + polar(radius, from + (to - from) * share))
}

pub fn spiral(inner: F64, outer: F64, from: F64, sweep: F64) -> Curve {
  sampled(share => polar(inner + (outer - inner) * share, from + sweep * share))
}

// Runs a quarter of the way round from the top, with a point outward at each end.
pub fn rays(around: Vector, radius: F64, height: F64, count: Size) -> Curve {
  List.filled_by(2 * count + 1, index => {
    reach = if index % 2 == 0 { radius + height } else { radius }
    around + polar(reach, 90.0 * F64(index) / F64(2 * count))
  })
}

// Runs from the middle of the panel to its right edge.
pub fn wave(y: F64, height: F64, crests: F64) -> Curve {
  sampled(share => xy(50.0 * share, y - height * (tau * crests * share).cos()))
}

// Starts and ends at the same radius, and bulges outward between.
pub fn scallop(radius: F64, bulge: F64, from: F64, to: F64) -> Curve {
  sampled(share => polar(radius + bulge * (share * tau / 2.0).sin(), from + (to - from) * share))
}

// A smooth line through each of the points, which is a Catmull-Rom spline.
pub fn through(points: [Vector]) -> Curve {
  last = points.size - 1
  sampled(share => {
    index = min((share * F64(last)).floor().to_int_clamped(0, last), last - 1)
    t = share * F64(last) - F64(index)
    (before, from) = (points[max(index - 1, 0)], points[index])
    (to, after) = (points[index + 1], points[min(index + 2, last)])
    bend = before * 2.0 - from * 5.0 + to * 4.0 - after
    twist = (from - to) * 3.0 + after - before
    from + (to - before + (bend + twist * t) * t) * (t / 2.0)
  })
}
