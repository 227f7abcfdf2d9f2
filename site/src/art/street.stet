// Bay Street before dawn, behind the dancer. It doesn't move, so it's painted only once.
import browser
import ../rules/vector { Vector, xy }
import ./pen { Pen, add_circle, add_line, fill_with, noise, stroke_with }

// The picture is 100 high, and as wide as the window makes it.
const curb = 84.0
const house_width = 27.0
const wall_colors: List<Text> = ["#46204f", "#1f3556", "#512440", "#2f2a5c", "#4a3245"]
const bulb_colors: List<Text> = ["#ffc61a", "#ff4fa3", "#12c9d6", "#ff7a1a", "#fff6e6"]

pub fn paint_street(pen: Pen, width: F64) {
  paint_band(pen, width, 0, curb, "#0e0820", "#5a1a5e")
  pen.begin_path()
  for star in 0..count_across(width, 2.5) {
    add_circle(pen, xy(width * noise(star, 1), 45.0 * noise(star, 2)), 0.05 + 0.1 * noise(star, 3))
  }

  fill_with(pen, "#fff6e699")
  for house in 0..count_across(width, house_width) { paint_house(pen, house) }
  for swag in 0..count_across(width, 45) { paint_lights(pen, 45.0 * F64(swag)) }
  paint_crowd(pen, width, curb - 12.0, "#25123a")
  paint_crowd(pen, width, curb - 8.5, "#140a22")
  paint_band(pen, width, curb, 100, "#43234f", "#170d26")
}

fn count_across(width: F64, spacing: F64) -> Int { (width / spacing).to_int_clamped(0, 1000) + 1 }

fn paint_band(pen: Pen, width: F64, top: F64, bottom: F64, from: Str, to: Str) {
  gradient = pen.create_linear_gradient(0, top, 0, bottom)
  gradient.add_color_stop(0, from)
  gradient.add_color_stop(1, to)
  pen.fill_style = gradient
  pen.fill_rect(0, top, width, bottom - top)
}

fn paint_house(pen: Pen, index: Int) {
  (left, eaves) = (house_width * F64(index), 44.0 + 10.0 * noise(index, 4))
  pen.fill_style = wall_colors[index % wall_colors.size]
  pen.fill_rect(left + 1.0, eaves, house_width - 2.0, curb - eaves)
  pen.begin_path()
  pen.move_to(left - 0.3, eaves)
  pen.line_to(left + 7.0, eaves - 6.0)
  pen.line_to(left + house_width - 7.0, eaves - 6.0)
  pen.line_to(left + house_width + 0.3, eaves)
  fill_with(pen, "#1b0f2e")

  for window in 0..8 {
    (x, y) = (left + 3.7 + 5.7 * F64(window % 4), eaves + 3.0 + 10.0 * F64(window / 4))
    pen.fill_style = if noise(8 * index + window, 5) < 0.45 { "#ffbe5a88" } else { "#1b0f2e99" }
    pen.fill_rect(x, y, 2.5, 4.8)
  }

  pen.begin_path()
  for post in 1..=26 {
    add_line(pen, xy(left + F64(post), eaves + 7.0), xy(left + F64(post), eaves + 10.0))
  }

  for y in [7.0, 10.0] {
    add_line(pen, xy(left + 1.0, eaves + y), xy(left + 26.0, eaves + y))
  }

  stroke_with(pen, "#8d76a855", 0.3)
}

fn paint_lights(pen: Pen, left: F64) {
  bulbs = List.filled_by(11, index => {
    share = F64(index) / 10.0
    xy(left + 45.0 * share, 1.0 + 26.0 * share * (1.0 - share))
  })

  pen.begin_path()
  for bulb in bulbs { pen.line_to(bulb.x, bulb.y) }
  stroke_with(pen, "#4a3b63", 0.15)
  for index, bulb in bulbs[1..] {
    paint_bulb(pen, bulb + xy(0, 0.6), bulb_colors[index % bulb_colors.size])
  }
}

fn paint_bulb(pen: Pen, spot: Vector, color: Str) {
  glow = pen.create_radial_gradient(spot.x, spot.y, 0.3, spot.x, spot.y, 2.8)
  glow.add_color_stop(0, "{color}77")
  glow.add_color_stop(1, "{color}00")
  pen.fill_style = glow
  pen.fill_rect(spot.x - 3.0, spot.y - 3.0, 6, 6)
  pen.begin_path()
  add_circle(pen, spot, 0.5)
  fill_with(pen, color)
}

// A row of onlookers, some with their arms in the air.
fn paint_crowd(pen: Pen, width: F64, height: F64, color: Str) {
  for person in 0..count_across(width, 4.4) {
    head = xy(
      4.4 * F64(person) + 2.0 * noise(person, height),
      height + 2.5 * noise(person, height + 1.0),
    )
    pen.begin_path()
    add_circle(pen, head, 1.45)
    pen.round_rect(head.x - 2.5, head.y + 1.6, 5, curb - head.y, 1.9)
    fill_with(pen, color)
    pen.begin_path()
    for side in [-1.0, 1.0] {
      if noise(person, height + 3.0 + side) < 0.22 {
        add_line(pen, head + xy(2.0 * side, 2.8), head + xy(3.3 * side, -3.2))
      }
    }

    stroke_with(pen, color, 1.0)
  }
}
