// The street behind the crowd. `dusk` runs from 0, at the first beat, to 1 at the last.
import browser
import ./paint { Pen, at, band, block, disc, faded, glow, line, scatter, shape }

// The picture is always this many units high, and as wide as the canvas allows.
pub const height = 480.0

const curb = 196.0
const house_width = 124.0
const walls: List<Text> = ["#8a5262", "#5f5580", "#a06a5c", "#4f6274", "#7d5474"]

pub fn draw(pen: Pen, width: F64, dusk: F64) {
  band(pen, "#6d6aa8", "#ffb884", width, 0.0, 130.0)
  faded(pen, dusk, () => draw_night_sky(pen, width, curb))
  houses = (width / house_width).to_int_clamped(0, 40) + 2
  for house in 0..houses {
    at(pen, F64(house) * house_width - 40.0, curb, 1.0, () => draw_house(pen, house, dusk))
  }

  draw_cobbles(pen, width)
  block(pen, "rgb(20 14 48 / {0.38 * dusk})", 0.0, 0.0, width, height)
  glow(pen, 0.2 + 0.12 * dusk, width / 2.0, 420.0, 330.0)
  for x in [width * 0.045, width * 0.955] {
    at(pen, x, curb + 22.0, 1.0, () => draw_lamp(pen, dusk))
  }
}

pub fn draw_night_sky(pen: Pen, width: F64, horizon: F64) {
  band(pen, "#14122e", "#4a3866", width, 0.0, horizon)
  for star in 0..60 {
    (x, y) = (scatter(star) * width, scatter(star + 100) * horizon * 0.6)
    disc(pen, "#fff6dd", x, y, 0.5 + scatter(star + 200))
  }
}

// The origin is the bottom left corner of the house.
fn draw_house(pen: Pen, house: Int, dusk: F64) {
  eaves = -118.0 - 26.0 * scatter(house + 7)
  block(pen, "#463250", 86.0, eaves - 44.0, 14.0, 44.0)
  block(pen, walls[house % walls.size], 0.0, eaves, house_width, -eaves)
  block(pen, "rgb(30 16 44 / 0.18)", house_width - 6.0, eaves, 6.0, -eaves)
  at(pen, 0.0, eaves, 1.0, () => {
    roof = if house % 2 == 0 { "M-5 2 62-42 129 2z" } else { "M-4 2 14-28H110L128 2z" }
    shape(pen, "#3b2b4a", roof)
  })

  for window in 0..3 {
    is_lit = scatter(house * 3 + window + 50) < 0.12 + 0.7 * dusk
    at(pen, 16.0 + 35.0 * F64(window), eaves + 16.0, 1.0, () => draw_window(pen, is_lit))
  }

  if house % 2 == 0 { draw_shop(pen, house) } else { draw_door(pen) }
}

fn draw_window(pen: Pen, is_lit: Bool) {
  block(pen, if is_lit { "#ffd98a" } else { "#352c50" }, 0.0, 0.0, 20.0, 28.0, corner: 2.0)
  line(pen, "#3b2b4a", 1.5, "M10 0V28M0 13H20M-2 29H22")
}

fn draw_shop(pen: Pen, house: Int) {
  block(pen, "#e0a56b", 18.0, -48.0, 86.0, 38.0)
  line(pen, "#3b2b4a", 2.0, "M18-48V-10H104V-48M47-48V-10M75-48V-10")
  stripe_color = if house % 4 == 0 { "#a8434f" } else { "#3f7370" }
  for stripe in 0..7 {
    color = if stripe % 2 == 0 { stripe_color } else { "#dcc6ae" }
    shape(pen, color, "M{12 + 14 * stripe}-62h14v17a7 6 0 0 1-14 0z")
  }
}

fn draw_door(pen: Pen) {
  shape(pen, "#33243f", "M22 0V-40a15 15 0 0 1 30 0V0z")
  disc(pen, "#d9a95c", 46.0, -22.0, 1.6)
  at(pen, 78.0, -52.0, 1.0, () => draw_window(pen, false))
}

// The rows of cobbles get larger as they come nearer.
fn draw_cobbles(pen: Pen, width: F64) {
  band(pen, "#66526d", "#453853", width, curb, height)
  block(pen, "#806a80", 0.0, curb, width, 24.0)
  block(pen, "#4b3b58", 0.0, curb + 24.0, width, 4.0)

  pen.fill_style = "rgb(255 226 200 / 0.06)"
  pen.begin_path()
  var y = curb + 33.0, size = 26.0, stone = 0
  while y < height {
    var x = -size * scatter(stone)
    while x < width {
      stone += 1
      if scatter(stone) > 0.3 { pen.round_rect(x, y, size * 0.88, size * 0.3, size * 0.13) }
      x += size
    }

    y += size * 0.4
    size *= 1.055
  }

  pen.fill()
}

fn draw_lamp(pen: Pen, dusk: F64) {
  glow(pen, 0.7 * dusk, 0.0, -138.0, 110.0)
  shape(pen, "#221a30", "M-8 0-5-22-2.5-26V-122H2.5V-26L5-22 8 0zM-15-152 0-165 15-152z")
  shape(pen, "#8f88a8", "M-7-123-12-152H12L7-123z")
  faded(pen, dusk, () => shape(pen, "#ffe9a8", "M-7-123-12-152H12L7-123z"))
  line(pen, "#221a30", 2.0, "M-7-123-12-152H12L7-123zM0-123V-152M-12-112H12")
}
