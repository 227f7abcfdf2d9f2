// Makes the numbered designs.
//
// A design is itself a panel, fringed from guides that the player isn't shown. So a perfect match
// is always possible.
import random { Rng }
import ../rules/bench { Bench, Strokes }
import ../rules/geometry { cell_count }
import ../rules/paper { Paper }
import ../rules/score { Target, score }
import ../rules/stroke { Stroke }
import ../rules/trace { Trace }
import ../rules/vector { center }
import ./curves { Curve }
import ./motifs { Motif, curves_of, usual_papers }

pub const motif_count = Motif.all.size
pub const last_number = 999

pub type Number = Int where 1 <= it <= last_number

pub data Design { number: Number, motif: Motif, strokes: Strokes, target: Target }

// A number always gives the same design. The motifs come round in turn, the first time in their
// usual colors.
pub fn numbered(number: Number) -> Design {
  // A player who lays the designer's strokes gets every cell right, and has guides enough to.
  claim every bench: Bench {
    if bench.strokes == result.strokes { score(bench.panel, result.target) == cell_count }
  }

  var rng = random.new(number)
  motif = motif_of(number)
  curves = curves_of(motif, edit rng)
  papers = if number <= motif_count {
    usual_papers(motif)
  } else {
    other_papers(curves.size, edit rng)
  }

  strokes = List.filled_by(curves.size, index => stroke_along(curves[index], papers[index], motif))
  Design { number, motif, strokes, target: target_of(strokes) }
}

pub fn motif_of(number: Number) -> Motif { Motif.all[(number - 1) % motif_count] }

pub fn Design.papers(self) -> List<Paper> { @strokes.map(stroke => stroke.paper) }

pub fn Design.stroke_in(self, paper: Paper) -> Stroke? {
  @strokes.first_where(stroke => stroke.paper == paper)
}

// Bright and deep colors alternate, so that neighbors stand apart.
fn other_papers(count: Size, edit rng: Rng) -> List<Paper> {
  bright = rng.sample([Paper.gold, :orange, :aqua, :white, :green], 3)
  deep = rng.sample([Paper.red, :pink, :purple, :blue, :black], 3)
  (even, odd) = if rng.chance(0.5) { (bright, deep) } else { (deep, bright) }
  List.filled_by(count, index => if index % 2 == 0 { even[index / 2] } else { odd[index / 2] })
}

// The curve is drawn just as a player's would be, so it's one that a player could draw.
fn stroke_along(curve: Curve, paper: Paper, motif: Motif) -> Stroke {
  var trace = Trace(center + curve[0])
  for offset in curve { trace.extend(center + offset) }
  trace.stroke(paper, motif.fold)
}

fn target_of(strokes: Strokes) -> Target {
  claim every bench: Bench {
    if bench.strokes == strokes {
      every cell in 0..cell_count { bench.panel.paper_at(cell) == result[cell] }
    }
  }

  panel = Bench(strokes).panel
  List.filled_by(cell_count, cell => panel.paper_at(cell) else panic("every motif has a curve"))
}
