// The colors of crepe paper that there are to fringe with.
pub table Paper | label: Str | color: Literal {
  gold          | "Gold"     | "#ffc61a"
  orange        | "Orange"   | "#ff7a1a"
  red           | "Red"      | "#e8202e"
  pink          | "Pink"     | "#ff4fa3"
  purple        | "Purple"   | "#7d35d6"
  blue          | "Blue"     | "#1f55e0"
  aqua          | "Aqua"     | "#12c9d6"
  green         | "Green"    | "#2db84a"
  white         | "White"    | "#fff6e6"
  black         | "Black"    | "#2b2733"
}
