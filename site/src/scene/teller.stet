// The teller, seen from behind, on a crate.
import browser
import ../rules/tale { Thread }
import ./emblem
import ./paint { Pen, at, block, disc, line, oval, shape }

const skin = "#c98d66"
const hair = "#e4dde6"
const coat = "M-15-108Q-25-104-26-82L-33-36Q0-27 33-36L26-82Q25-104 15-108z"

// The origin is the ground under the crate. `flourish` runs from 0, at rest, to 1 with arms flung
// wide, and `clock` is in seconds.
pub fn draw(pen: Pen, flourish: F64, clock: F64) {
  oval(pen, "rgb(15 8 28 / 0.35)", 0.0, -2.0, 54.0, 9.0)
  block(pen, "#9a6a42", -38.0, -24.0, 76.0, 24.0, corner: 2.0)
  line(pen, "#64402a", 2.0, "M-38-16H38M-38-8H38M-29-24V0M29-24V0")
  line(pen, "#241a2e", 9.0, "M-10-40V-28h-3M10-40V-28h3")

  sway = (clock * 1.3).sin()
  at(pen, sway * 1.2, 0.0, 1.0, () => {
    draw_arm(pen, -1.0, 0.25 + 0.6 * flourish - 0.08 * sway)
    draw_arm(pen, 1.0, 0.45 + 0.55 * flourish + 0.1 * sway)
    draw_coat(pen)
    for ear in [-14.0, 14.0] { disc(pen, skin, ear, -119.0, 3.5) }
    disc(pen, hair, 0.0, -122.0, 14.5)
    disc(pen, "#c9bfd0", 0.0, -132.0, 8.0)
    line(pen, "#b8434f", 2.0, "M-13-139 12-128")
  })
}

fn draw_arm(pen: Pen, side: F64, lift: F64) {
  (x, y) = (side * (44.0 + 12.0 * lift), -72.0 - 60.0 * lift)
  line(pen, "#7c2c44", 12.0, "M{side * 18.0}-100Q{side * 40.0} {-78.0 - 22.0 * lift} {x} {y}")
  disc(pen, skin, x + side * 3.0, y - 8.0 * lift, 5.5)
}

// The coat has a patch for each kind of mystery.
fn draw_coat(pen: Pen) {
  shape(pen, "#96364f", coat)
  patches = [(-17.0, -94.0), (6.0, -86.0), (-21.0, -68.0), (-4.0, -54.0), (14.0, -62.0)]
  for i, (x, y) in patches {
    block(pen, emblem.color_of(Thread.all[i]), x, y, 11.0, 12.0, corner: 2.0)
  }

  shape(pen, "#5e2238", "M-18-110Q0-104 18-110L21-102Q0-92-21-102z")
}
