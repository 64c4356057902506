// What a move did to the crowd, or would do.
import ./corner { Corner, Gift }
import ./listener { Reaction }
import ./tale { Beat, Move }

// Listeners are named by their ids. A bow has no beat, and so no reactions.
pub data Report {
  beat: Beat? = none,
  reactions: Map<Int, Reaction> = Map(),
  leavers: List<Int> = [],
  gifts: List<Gift> = [],
}

// `after` is the same corner as `before`, one move or one bow later.
pub fn between(before: Corner, after: Corner) -> Report {
  var report = Report { gifts: after.gifts[before.gifts.size..] }
  beat = after.tale.beats.get(before.tale.beats.size) else return report
  report.beat = beat
  for id, listener in before.crowd {
    if not listener.is_present() { continue }
    report.reactions[id] = listener.reaction_to(beat)
    if not after.crowd[id].is_present() { report.leavers.push(id) }
  }

  report
}

// The move is really made, on a copy, so a forecast can't disagree with the rules. Returns none if
// it can't be made.
pub fn forecast(corner: Corner, move: Move) -> Report? {
  var after = copy corner
  _ = try after.play(move)
  between(corner, after)
}

// Counts how many had each reaction, leaving out those that nobody had.
pub fn Report.tally(self) -> List<(Reaction, Int)> {
  Reaction.all
    .map(reaction => (reaction, @reactions.count((_, had) => had == reaction)))
    .filter(((_, count)) => count > 0)
}

pub fn Report.takings(self) -> Int { @gifts.sum(gift => gift.pence) }
