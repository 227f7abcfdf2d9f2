import ../rules/paper { Paper }

// Each part goes from 0 to 255.
pub data Color { red: F64, green: F64, blue: F64 }
pub Color is vector

const white = Color { red: 255, green: 255, blue: 255 }
const paper_colors = Paper.all.map(paper => from_hex(paper.color))

pub fn color_of(paper: Paper) -> Color { paper_colors[Int(paper)] }

fn from_hex(text: Str) -> Color {
  number = text[1..].parse_digits(16) else panic("a paper's color is written in hex")
  Color { red: F64(number >> 16), green: F64((number >> 8) & 255), blue: F64(number & 255) }
}

// The color in more or less light, where 1 leaves it as it is. Shadows lose their green first,
// which keeps yellow from turning olive.
pub fn Color.lit(self, light: F64) -> Color {
  if light >= 1.0 { return self + (white - self) * (light - 1.0) }
  Color { red: @red * light.pow(0.85), green: @green * light.pow(1.15), blue: @blue * light }
}

pub fn Color.css(self) -> Text { "rgb({@red.round()} {@green.round()} {@blue.round()})" }
