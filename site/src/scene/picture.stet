// Puts the parts of the picture together.
import browser
import ./crowd
import ./paint { Pen, at }
import ./shot { Shot }
import ./street
import ./teller

pub fn draw(pen: Pen, shot: Shot) {
  street.draw(pen, shot.width, shot.dusk())
  crowd.draw(pen, shot)
  at(pen, shot.width / 2.0, 474.0, 1.0, () => teller.draw(pen, flourish(shot), shot.clock()))
}

// The teller's arms go up at each beat, and then sink.
fn flourish(shot: Shot) -> F64 {
  if shot.is_still or shot.latest.beat is none { return 0.0 }
  seconds = shot.stage.since_cue
  min(seconds * 6.0, (1.6 - seconds).clamp(0.0, 1.0))
}
