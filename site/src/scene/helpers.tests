import ../rules/corner { Corner }
import ../rules/report { Report }
import ./shot { Shot }
import ./stage { Stage }

// Nobody in this is selected, or is reacting to a beat.
pub fn shot_of(corner: Corner, stage: Stage, width: F64, forecast: Report? = none) -> Shot {
  Shot { corner, stage, latest: Report {}, forecast, selected: none, width, is_still: true }
}
