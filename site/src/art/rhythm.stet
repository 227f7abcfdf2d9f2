// The music of the parade, whose pace the dancer shares. It's a nod to Junkanoo's goatskin drums,
// cowbells and whistles, and not a transcription.

pub const beats_a_second = 2.3
pub const ticks_a_beat = 4

// A pattern has a character for each tick, and repeats. X is a hard hit, and x is a soft one.
pub table Instrument | pattern: Str {
  bass_drum          | "X..x..X.X..x..X.X..x..X.X.x.X.x."
  tom                | "..x.X..x..x.X.xx..x.X..x.xx.X.XX"
  low_bell           | "X...X..."
  high_bell          | "..Xx..Xx"
  whistle            | "................................X..X..X.....X.X.X..............."
}

// How hard the instrument is hit at this tick, from 0 to 1, or none if it rests.
pub fn Instrument.force_at(self, tick: Size) -> F64? {
  match @pattern[tick % @pattern.size] {
    'X' => 1.0
    'x' => 0.55
    else => none
  }
}

// Every pattern lasts a whole number of steps, each of two beats, so none drifts from the dancer.
expect Instrument.all.all(instrument => instrument.pattern.size % (2 * ticks_a_beat) == 0)

expect [0, 1, 3, 32].map(tick => Instrument.bass_drum.force_at(tick) else 0.0)
  == [1.0, 0.0, 0.55, 1.0]
