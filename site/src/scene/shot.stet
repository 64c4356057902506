import ../rules/corner { Corner }
import ../rules/listener { Listener, Reaction }
import ../rules/report { Report }
import ./places { Spot }
import ./stage { Stage, reaction_seconds }

// All that's needed to draw one frame. `is_still` is for people who have asked for less motion.
pub data Shot {
  corner: Corner,
  folk: List<Listener> = [],  // These have a window once the teller has bowed.
  coming_back: List<Int> = [],
  stage: Stage,
  latest: Report,
  forecast: Report?,  // This is for the move that the teller is considering.
  selected: Int?,
  width: F64,
  is_still: Bool,
}

pub fn Shot.x_of(self, spot: Spot) -> F64 { @width * (0.5 + spot.across) }

// After the bow, style.css gives the picture this shape wherever ten names won't fit across it.
pub fn Shot.is_tall(self) -> Bool { @corner.is_over and @width < 560.0 }

pub fn Shot.clock(self) -> F64 {
  if @is_still { 0.0 } else { @stage.clock }
}

pub fn Shot.dusk(self) -> F64 { F64(@corner.told_tonight()) / F64(@corner.format.beats) }

// Returns how the latest beat struck this listener, for as long as that shows.
pub fn Shot.fresh_reaction(self, id: Int) -> Reaction? {
  if @stage.since_cue < reaction_seconds { @latest.reactions.get(id) } else { none }
}

pub fn Shot.fresh_gift(self, id: Int) -> Int? {
  if @stage.since_cue >= reaction_seconds { return none }
  @latest.gifts.first_where(gift => gift.giver == id)?.pence
}
