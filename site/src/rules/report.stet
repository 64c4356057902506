// What a move did to the crowd, or would do.
import ./corner { Corner, Gift, gone_from }
import ./evening { Evening, after_move }
import ./listener { Listener, Reaction }
import ./tale { Beat, Move }

// Listeners are named by their ids. A bow has no beat, and so no reactions.
pub data Report {
  beat: Beat? = none,
  reactions: Map<Int, Reaction> = Map(),
  leavers: List<Int> = [],
  gifts: List<Gift> = [],
  on_offer: Int? = none,  // This is straight afterward, and is none if there's then no ring.
}

// `after` is the same corner as `before`, one move or one bow later.
pub fn between(before: Corner, after: Corner) -> Report {
  proved require after.crowd.size >= before.crowd.size and after.gifts.size >= before.gifts.size
  proved require every id, listener in before.crowd {
    listener.is_present() or not after.crowd[id].is_present()
  }

  claim result.beat == after.tale.beats.get(before.tale.beats.size)
  claim result.gifts == after.gifts[before.gifts.size..]
  claim result.on_offer == if after.ring() >= 6 { some(after.on_offer()) } else { none }
  claim if result.beat is some(beat) {
    every id, listener in before.crowd {
      is_right_about(result, id, beat, listener, after.crowd[id])
    }
  }

  claim names_only(result, before.crowd.size)
  claim if result.beat is not none {
    result.leavers.size == gone_from(after.crowd[..before.crowd.size]) - gone_from(before.crowd)
  }

  var report = Report { gifts: after.gifts[before.gifts.size..] }
  if after.has_ring() { report.on_offer = after.on_offer() }
  beat = after.tale.beats.get(before.tale.beats.size) else return report
  report.beat = beat
  for id, listener in before.crowd {
    invariant every done in 0..id {
      is_right_about(report, done, beat, before.crowd[done], after.crowd[done])
    }

    invariant names_only(report, id)
    invariant report.leavers.size == gone_from(after.crowd[..id]) - gone_from(before.crowd[..id])

    if not listener.is_present() { continue }
    report.reactions[id] = listener.reaction_to(beat)
    if not after.crowd[id].is_present() { report.leavers.push(id) }
  }

  report
}

// It has the reaction of each listener who was there for the beat, and says whether they then left.
spec fn is_right_about(
  report: Report,
  id: Int,
  beat: Beat,
  before: Listener,
  after: Listener,
) -> Bool {
  if not before.is_present() {
    return not report.reactions.has(id) and not report.leavers.has(id)
  }

  report.reactions.get(id) == before.reaction_to(beat)
    and report.leavers.has(id) == not after.is_present()
}

// It names nobody who stopped after the first `count`, and has nobody leave twice.
spec fn names_only(report: Report, count: Int) -> Bool {
  report.leavers.all_distinct(id => id) and every id: Int {
    if report.reactions.has(id) or report.leavers.has(id) { 0 <= id < count }
  }
}

// Just so many have gone, and just so much is on offer, or else there's no ring. Unless the hat was
// passed, it has gained just what was to be tossed.
pub spec fn comes_true(promised: Report, before: Corner, after: Corner) -> Bool {
  promised.leavers.size == gone_from(after.crowd) - gone_from(before.crowd)
    and promised.on_offer == if after.ring() >= 6 { some(after.on_offer()) } else { none }
    and promised.tossed() == if promised.beat == :hat { 0 } else { after.hat - before.hat }
}

// The move is really made, on a copy, so a forecast can't disagree with the rules. That's a copy of
// the whole evening, since a regular who stops next may bring an offer. Returns none if the move
// can't be made.
pub fn forecast(evening: Evening, move: Move) -> Report? {
  claim never panics
  claim terminates
  spec corner = evening.corner
  claim result?.beat == corner.beat_for(move)
  claim if result is some(report) and report.beat is some(beat) {
    every id, listener in corner.crowd {
      is_right_about(report, id, beat, listener, after_move(evening, move).corner.crowd[id])
    }
  }

  claim if result is some(report) { names_only(report, corner.crowd.size) }
  claim if result is some(report) { comes_true(report, corner, after_move(evening, move).corner) }
  spec gain = match move {
    :pass_hat => corner.on_offer()
    :resolve(_) => after_move(evening, move).corner.hat - corner.hat
    else => 0
  }

  claim if result is some(report) { report.gifts.sum(gift => gift.pence) == gain }
  claim if result is some(report) { report.takings() == gain }

  var after = copy evening
  _ = try after.play(move)
  between(evening.corner, after.corner)
}

// Counts how many had each reaction, leaving out those that nobody had.
pub fn Report.tally(self) -> List<(Reaction, Int)> {
  claim every reaction: Reaction {
    every count: Int {
      result.has((reaction, count))
        == (count > 0 and count == @reactions.values().count(had => had == reaction))
    }
  }

  claim result.all_distinct(((reaction, _)) => reaction)

  Reaction.all
    .map(reaction => (reaction, @reactions.count((_, had) => had == reaction)))
    .filter(((_, count)) => count > 0)
}

pub fn Report.takings(self) -> Int { @gifts.sum(gift => gift.pence) }

// Counts only what leavers tossed, and so nothing that was given to a passing hat or at the bow.
pub fn Report.tossed(self) -> Int {
  if @beat is some(:answer(_)) { @takings() } else { 0 }
}
