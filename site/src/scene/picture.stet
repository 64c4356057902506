// Puts the parts of the picture together.
import browser
import ./crowd
import ./emblem
import ./forecast
import ./framing
import ./hat
import ./night
import ./overlay
import ./paint { Pen, at, block, faded, hoop }
import ./reach
import ./shot { Shot }
import ./street
import ./teller

// After the bow, the street fades to black at this many seconds, and the windows fade in.
const nightfall = 2.2
const fade_seconds = 0.5
const dark = "#14122e"

pub fn draw(pen: Pen, shot: Shot) {
  if is_night(shot) {
    night.draw(pen, shot)
  } else if framing.shrunken_street(shot) is some(small) {
    at(pen, 0.0, 0.0, small.scale, () => draw_corner(pen, small.shot))
    block(pen, dark, 0.0, street.height * small.scale, shot.width, street.height)
  } else {
    draw_corner(pen, shot)
  }

  if shot.corner.is_over and not shot.is_still {
    darkness = 1.0 - (shot.stage.since_cue - nightfall).abs() / fade_seconds
    faded(pen, darkness, () => block(pen, dark, 0.0, 0.0, shot.width, street.height))
  }
}

// Returns the id of the listener who's drawn at this point.
pub fn listener_at(shot: Shot, x: F64, y: F64) -> Int? {
  if is_night(shot) { return night.listener_at(shot, x, y) }
  small = framing.shrunken_street(shot) else return reach.listener_at(shot, x, y)
  reach.listener_at(small.shot, x / small.scale, y / small.scale)
}

fn is_night(shot: Shot) -> Bool {
  shot.corner.is_over and (shot.is_still or shot.stage.since_cue > nightfall)
}

fn draw_corner(pen: Pen, shot: Shot) {
  street.draw(pen, shot.width, shot.dusk())
  draw_voice(pen, shot)
  crowd.draw(pen, shot)
  at(pen, shot.width / 2.0, 474.0, 1.0, () => teller.draw(pen, flourish(shot), shot.clock()))
  hat.draw(pen, shot)
  overlay.draw(pen, shot)

  // This comes last, so that nothing covers it.
  forecast.draw(pen, shot)
}

// Each beat ripples out over the cobbles, in its mystery's color.
fn draw_voice(pen: Pen, shot: Shot) {
  thread = shot.latest.beat?.thread() else return
  if shot.is_still { return }
  for ripple in 0..3 {
    part = (shot.stage.since_cue - 0.18 * F64(ripple)) / 1.1
    if part < 0.0 { continue }
    faded(pen, 0.8 * (1.0 - part), () => {
      hoop(
        pen,
        emblem.color_of(thread),
        5.0,
        shot.width / 2.0,
        470.0,
        shot.width * 0.55 * part,
        250.0 * part,
      )
    })
  }
}

// The teller's arms go up at each beat, and then sink.
fn flourish(shot: Shot) -> F64 {
  if shot.is_still or shot.latest.beat is none { return 0.0 }
  seconds = shot.stage.since_cue
  min(seconds * 6.0, (1.6 - seconds).clamp(0.0, 1.0))
}
