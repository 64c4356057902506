// The hat beside the crate, and the coins that fly into it.
import browser
import math { pi }
import ./paint { Pen, at, brass, hoop, oval, scatter, shape }
import ./shot { Shot }

const flight_seconds = 0.7
const hat_y = 474.0

pub fn draw(pen: Pen, shot: Shot) {
  x = shot.width / 2.0 + 66.0
  has_landed = shot.is_still or shot.stage.since_cue > flight_seconds
  pence = if has_landed { shot.corner.hat } else { shot.corner.hat - shot.latest.takings() }
  at(pen, x, hat_y, 1.0, () => draw_hat(pen, pence))
  if not shot.is_still { draw_gifts(pen, shot, x) }
}

// The heap has a coin for each five pence, or part of five.
fn draw_hat(pen: Pen, pence: Int) {
  shape(pen, "#2a2036", "M-16-20-14-2Q0 3 14-2L16-20z")
  oval(pen, "#3d2f4d", 0.0, -20.0, 25.0, 7.0)
  oval(pen, "#120c1a", 0.0, -20.5, 16.0, 4.2)
  for coin in 0..pence.ceil_div(5) {
    spread = max(24.0 - 0.6 * F64(coin), 6.0)
    draw_coin(pen, (scatter(coin) - 0.5) * spread, -20.0 - 0.55 * F64(coin), 2.6)
  }
}

// A coin flies for each penny.
fn draw_gifts(pen: Pen, shot: Shot, hat_x: F64) {
  for gift in shot.latest.gifts {
    giver = shot.stage.actors.first_where(actor => actor.id == gift.giver) else continue
    (from_x, from_y) = (shot.x_of(giver.spot), giver.spot.y - 40.0)
    for penny in 0..gift.pence {
      luck = scatter(gift.giver * 31 + penny)
      part = (shot.stage.since_cue - 0.7 * luck) / flight_seconds
      if part < 0.0 or part > 1.0 { continue }
      arc = (70.0 + 50.0 * scatter(penny)) * (part * pi).sin()
      y = from_y + (hat_y - 22.0 - from_y) * part - arc
      draw_coin(
        pen,
        from_x + (hat_x - from_x) * part,
        y,
        1.0 + 4.0 * (part * 9.0 + luck).sin().abs(),
      )
    }
  }
}

fn draw_coin(pen: Pen, x: F64, y: F64, thickness: F64) {
  oval(pen, brass, x, y, 5.0, thickness)
  hoop(pen, "#a8741c", 0.9, x, y, 5.0, thickness)
}
