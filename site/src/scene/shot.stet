import ../rules/corner { Corner }
import ../rules/listener { Listener, Reaction }
import ../rules/report { Report }
import ./area { Area }
import ./paint { Pen, at }
import ./places { Spot }
import ./stage { Stage, reaction_seconds }

// All that's needed to draw one frame. `is_still` is for people who have asked for less motion.
pub data Shot {
  corner: Corner,
  folk: List<Listener> = [],  // These have a window once the teller has bowed.
  coming_back: List<Int> = [],
  stage: Stage,
  latest: Report,
  forecast: Report?,  // This is for the move that the teller is considering.
  selected: Int?,
  width: F64,
  is_still: Bool,
}

pub fn Shot.x_of(self, spot: Spot) -> F64 { @width * (0.5 + spot.across) }

// Draws from this spot, at the size that things are there.
pub fn Shot.draw_at(self, pen: Pen, spot: Spot, draw: fn()) {
  at(pen, @x_of(spot), spot.y, spot.scale(), () => draw())
}

// Returns where `draw_at` would put this.
pub fn Shot.area_at(self, spot: Spot, own: Area) -> Area {
  scale = spot.scale()
  Area {
    x: @x_of(spot) + own.x * scale,
    bottom: spot.y + own.bottom * scale,
    width: own.width * scale,
    height: own.height * scale,
  }
}

pub fn Shot.clock(self) -> F64 {
  if @is_still { 0.0 } else { @stage.clock }
}

pub fn Shot.dusk(self) -> F64 { F64(@corner.told_tonight()) / F64(@corner.format.beats) }

// Returns how the latest beat struck this listener, for as long as that shows.
pub fn Shot.fresh_reaction(self, id: Int) -> Reaction? {
  if @stage.since_cue < reaction_seconds { @latest.reactions.get(id) } else { none }
}

pub fn Shot.fresh_gift(self, id: Int) -> Int? {
  if @stage.since_cue >= reaction_seconds { return none }
  @latest.gifts.first_where(gift => gift.giver == id)?.pence
}
