// The subjects of the designs. Each is a few curves, one for each color, whose measurements vary.
import random { Rng }
import ../rules/paper { Paper }
import ../rules/stroke { Fold }
import ../rules/vector { xy }
import ./curves { Curve, arc, polar, rays, scallop, spiral, through, wave }

// They're in order from the easiest to the hardest.
pub table Motif | label: Str   | fold: Fold {
  starfish      | "Starfish"   | :five
  sunrise       | "Sunrise"    | :mirror
  hurricane     | "Hurricane"  | :three
  straw         | "Straw Work" | :cross
  hibiscus      | "Hibiscus"   | :five
  crown         | "Crown"      | :eight
  butterfly     | "Butterfly"  | :mirror
  angelfish     | "Angelfish"  | :single
  mask          | "Mask"       | :mirror
}

// The color of each of the motif's curves.
pub table usual_papers(motif: Motif) -> List<Paper> {
  :starfish  => [:red, :gold, :aqua, :blue]
  :sunrise   => [:gold, :orange, :purple, :aqua, :blue]
  :hurricane => [:white, :aqua, :purple, :pink]
  :straw     => [:red, :gold, :green, :black, :orange]
  :hibiscus  => [:gold, :red, :pink, :green, :black]
  :crown     => [:red, :white, :gold, :purple, :aqua]
  :butterfly => [:black, :orange, :white, :pink, :gold, :blue]
  :angelfish => [:black, :gold, :white, :red, :orange, :aqua]
  :mask      => [:black, :gold, :red, :white, :green, :purple]
}

pub fn curves_of(motif: Motif, edit rng: Rng) -> List<Curve> {
  match motif {
    :starfish => starfish(edit rng)
    :sunrise => sunrise(edit rng)
    :hurricane => hurricane(edit rng)
    :straw => straw(edit rng)
    :hibiscus => hibiscus(edit rng)
    :crown => crown(edit rng)
    :butterfly => butterfly(edit rng)
    :angelfish => angelfish(edit rng)
    :mask => mask(edit rng)
  }
}

const middle = xy(0.0, 0.0)

fn between(edit rng: Rng, low: F64, high: F64) -> F64 { low + (high - low) * rng.float() }

fn starfish(edit rng: Rng) -> List<Curve> {
  (reach, waist) = (between(edit rng, 36, 42), between(edit rng, 23, 27))
  lean = between(edit rng, -10, 10)
  [
    [middle],
    [polar(13, 0), polar(reach, lean)],
    [
      polar(reach + 9.0, lean + 8.0),
      polar(waist, 36.0 + lean / 2.0),
      polar(reach + 9.0, lean + 64.0),
    ],
    [polar(44, lean + 36.0), polar(60, lean + 40.0)],
  ]
}

fn sunrise(edit rng: Rng) -> List<Curve> {
  sun = xy(0, between(edit rng, 2, 7))
  (halo, crests) = (between(edit rng, 28, 32), F64(rng.between(2, 3)) / 2.0 + 0.5)
  [
    arc(sun, 13, 0, 85) + [sun],
    rays(sun, halo - 6.0, 12, 3),
    rays(sun, halo + 2.0, 20, 3),
    wave(sun.y + 14.0, 2.5, crests),
    wave(40, 4.5, crests),
  ]
}

fn hurricane(edit rng: Rng) -> List<Curve> {
  sweep = between(edit rng, 95, 135) * (if rng.chance(0.5) { 1.0 } else { -1.0 })
  [[middle]] + [0.0, 40.0, 80.0].map(from => spiral(15, 52, from, sweep))
}

fn straw(edit rng: Rng) -> List<Curve> {
  (heart, step) = (between(edit rng, 4, 8), between(edit rng, 15, 19))
  notch = between(edit rng, 14, 19)
  [
    [xy(0, -heart), xy(heart, 0)],
    [xy(0, -heart - step), xy(heart + step, 0)],
    [xy(0, -42), xy(notch - 4.0, -27), xy(27, -27), xy(27, 4.0 - notch), xy(42, 0)],
    [
      xy(notch - 3.0, -48),
      xy(notch + 6.0, -38),
      xy(37, -37),
      xy(38, -notch - 6.0),
      xy(48, 3.0 - notch),
    ],
    [xy(36, -49), xy(45, -45), xy(49, -36)],
  ]
}

fn hibiscus(edit rng: Rng) -> List<Curve> {
  (petal, turn) = (between(edit rng, 21, 25), between(edit rng, -14, 14))
  [
    [middle],
    [polar(10, turn + 36.0), polar(petal - 2.0, turn + 36.0)],
    scallop(petal, 11, turn - 26.0, turn + 26.0),
    [polar(petal + 9.0, turn + 36.0), polar(47, turn + 36.0)],
    [
      polar(58, turn - 33.0),
      polar(47, turn - 18.0),
      polar(49, turn),
      polar(47, turn + 18.0),
      polar(58, turn + 33.0),
    ],
  ]
}

fn crown(edit rng: Rng) -> List<Curve> {
  (jewel, tip) = (between(edit rng, 12, 16), between(edit rng, 42, 48))
  [
    [middle],
    arc(middle, jewel, 0, 45),
    [polar(jewel + 9.0, 0), polar(tip, 0)],
    [polar(tip + 5.0, 6), polar(jewel + 17.0, 22.5), polar(tip + 5.0, 39)],
    [polar(tip + 5.0, 22.5), polar(54, 22.5)],
  ]
}

fn butterfly(edit rng: Rng) -> List<Curve> {
  (lift, tail) = (between(edit rng, -3, 3), between(edit rng, 24, 30))
  spot = xy(26, -18.0 + lift)
  [
    [xy(0, -17), xy(0, 20)],
    [xy(8, -4)] + arc(spot, 12, -90, 200) + [xy(8, -4)],
    [spot],
    through([xy(9, 8), xy(24, 12), xy(28, tail), xy(16, tail), xy(9, 8)]),
    [xy(20, (tail + 14.0) / 2.0)],
    through([
      xy(0, -27),
      xy(12, -40.0 + lift),
      xy(38, -43.0 + lift),
      xy(50, -22.0 + lift),
      xy(42, 4),
      xy(41, 30),
      xy(22, tail + 14.0),
      xy(0, 31),
    ]),
  ]
}

fn angelfish(edit rng: Rng) -> List<Curve> {
  (fin, bow) = (between(edit rng, 24, 30), between(edit rng, 3, 7))
  [
    [xy(-25, -4)],
    through([
      xy(-19, -15), xy(-31, -8), xy(-36, 1), xy(-28, 8), xy(-18, 14), xy(-16, 0), xy(-19, -15),
    ]),
    through([xy(-6, -21), xy(-6.0 + bow / 2.0, 0), xy(-6, 21)]),
    through([xy(11, -fin), xy(4.0 + bow, -10), xy(4.0 + bow, 10), xy(11, fin)]),
    [xy(20, 0), xy(39, -15), xy(34, 0), xy(39, 15), xy(20, 0)],
    through([
      xy(50, 0),
      xy(45, -24),
      xy(24, -17),
      xy(17, -fin - 10.0),
      xy(-18, -29),
      xy(-46, 0),
      xy(-18, 29),
      xy(17, fin + 10.0),
      xy(24, 17),
      xy(45, 24),
      xy(50, 0),
    ]),
  ]
}

fn mask(edit rng: Rng) -> List<Curve> {
  (slant, grin) = (between(edit rng, 1, 5), between(edit rng, 2, 6))
  [
    [xy(11, 0), xy(19, -slant)],
    through([
      xy(0, 40),
      xy(21, 28),
      xy(28, 6),
      xy(27, -10.0 - slant),
      xy(11, -12),
      xy(2, 0),
      xy(4, 17),
      xy(19, 12),
    ]),
    through([xy(0, 29), xy(6, 28), xy(12, 28.0 - grin)]),
    [xy(0, -15), xy(0, -11)],
    [xy(0, -46), xy(6, -21), xy(21, -43), xy(21, -24), xy(41, -33)],
    [
      xy(0, 50), xy(28, 42), xy(42, 4), xy(40, -18), xy(50, -40), xy(32, -40), xy(22, -50),
      xy(11, -43), xy(7, -50),
    ],
  ]
}
