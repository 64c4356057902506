// An evening: a corner, and the townsfolk who'll come by it. The seed decides who comes when, and
// the teller's moves don't, so the same crowd can be tried again.
import random
import ./corner { Corner, after_beat, differs_only_in_crowd, gone_from }
import ./listener { Listener, has_same_past }
import ./person { Person, Trade }
import ./tale { Beat, Move, Thread }

pub const town_size = 30

const early_comers = 4

// How many people stop after each beat, before this is shuffled. Nobody comes for the last beats.
const footfall: List<Size> = [1, 1, 1, 1, 1, 2, 2, 2, 2, 2, 2, 3, 3, 3]

claim early_comers + footfall.sum() == town_size

table names_of(trade: Trade) -> [Str; 3] {
  :banker    => ["Mr. Grice", "Mr. Pomfret", "Mr. Osei"]
  :doctor    => ["Dr. Anand", "Dr. Quill", "Dr. Voss"]
  :duchess   => ["Lady Maud", "Lady Ottilie", "Lady Zenobia"]
  :baker     => ["Bess", "Anselm", "Dorcas"]
  :constable => ["Hobbs", "Tuckett", "Mbeki"]
  :sailor    => ["Old Kit", "Inigo", "Salt Meg"]
  :nun       => ["Sister Agnes", "Sister Clare", "Sister Perpetua"]
  :sweep     => ["Wick", "Tam", "Jory"]
  :poet      => ["Lucian", "Isolde", "Hafiz"]
  :child     => ["Pip", "Nell", "Little Mo"]
}

// Everyone in town, with their trade.
const roll: List<(Text, Trade)> =
  Trade.all.flat_map(trade => names_of(trade).map(name => (Text(name), trade)))

// `callers` has everyone who's due tonight, as they'll be when they stop, and in that order.
pub type Evening { pub readonly corner: Corner, pub readonly callers: List<Listener> }
  claim is_timetable(@callers) and came_in_order(@corner, @callers)
  // Who has come depends on how many beats have been told, and not on which.
  claim every id, caller in @callers {
    (id < @corner.crowd.size) == (caller.missed <= @corner.told_tonight())
  }
  claim every pub method { @callers == old @callers }

spec fn is_timetable(callers: [Listener]) -> Bool {
  callers.all_distinct(caller => caller.person.name)
    and (every caller in callers { caller.is_fresh() })
    and every later in 0..callers.size {
      every earlier in 0..later { callers[earlier].missed <= callers[later].missed }
    }
}

spec fn came_in_order(corner: Corner, callers: [Listener]) -> Bool {
  corner.crowd.size <= callers.size
    and every id, listener in corner.crowd { has_same_past(listener, callers[id]) }
}

// A single evening, to which the whole town comes as strangers.
pub fn Evening.new(seed: Int) -> Evening {
  claim never panics
  claim terminates
  claim result.corner.tale.beats.is_empty() and not result.corner.is_over
  claim result.corner.format == :single and result.callers.size == 30
  claim every caller in result.callers { caller.heard.is_empty() and caller.paid_earlier == 0 }

  var rng = random.new(seed)
  town = townsfolk(edit rng)
  var group_sizes = footfall
  rng.shuffle(edit group_sizes)

  var due_after = List<Size>.filled(early_comers, 0)
  for at, size in group_sizes {
    invariant due_after.size == early_comers + group_sizes[..at].sum()

    due_after.grow_by(size, at + 1)
  }

  Evening.at(Corner(), List.filled_by(town_size, at => Listener(town[at], due_after[at])))
}

// Those who are due at the same moment stop in the order that they're given.
pub fn Evening.at(take empty: Corner, due: [Listener]) -> Evening {
  proved require empty.crowd.is_empty() and due.all_distinct(caller => caller.person.name)
  proved require empty.told_tonight() == 0 and every caller in due { caller.is_fresh() }
  claim differs_only_in_crowd(result.corner, empty)
  claim is_permutation(result.callers, due)

  callers = due.sorted_by(caller => caller.missed)
  var corner = empty
  welcome_next(edit corner, callers)
  Evening { corner, callers }
}

// Returns everyone in town, in the order in which this seed brings them.
fn townsfolk(edit rng: random.Rng) -> List<Person> {
  claim result.size == town_size and result.all_distinct(person => person.name)

  // Each kind of mystery has the same number of admirers.
  var fancies = List.filled_by(town_size, i => Thread.all[i % Thread.all.size])
  rng.shuffle(edit fancies)

  var town = List<Person>()
  for at, (name, trade) in roll {
    spare_time = trade.spare_time + rng.below(3) - 1
    town.push(Person { name, trade, fancy: fancies[at], spare_time })
  }

  rng.shuffle(edit town)
  town
}

// Lets in those who are due now.
fn welcome_next(edit corner: Corner, callers: [Listener]) {
  proved require is_timetable(callers) and came_in_order(corner, callers)
  proved require every id, caller in callers {
    (id < corner.crowd.size) == (caller.missed < corner.told_tonight())
  }

  claim came_in_order(corner, callers)
  claim every id, caller in callers {
    (id < corner.crowd.size) == (caller.missed <= corner.told_tonight())
  }

  claim differs_only_in_crowd(corner, old corner)
  claim corner.ring() == (old corner).ring()
  claim gone_from(corner.crowd) == gone_from(old corner.crowd)
  claim corner.crowd.size >= old corner.crowd.size
  claim every id, before in old corner.crowd { corner.crowd[id] == before }
  claim every id in old corner.crowd.size..corner.crowd.size { corner.crowd[id] == callers[id] }

  for caller in callers[corner.crowd.size..] {
    if caller.missed > corner.told_tonight() { break }
    corner.welcome(caller)
  }
}

pub fn Evening.play(edit self, move: Move) -> Beat? {
  claim never panics
  claim terminates
  claim result == (old @corner).beat_for(move)
  claim if result is none { self == old self }
  claim if result is not none {
    gone_from(@corner.crowd) == gone_from(@corner.crowd[..old @corner.crowd.size])
  }

  claim @corner.gifts.starts_with(old @corner.gifts)
  claim if result is not some(:answer(_)) {
    @corner.hat == old @corner.hat + if result == :hat { (old @corner).on_offer() } else { 0 }
  }

  // One beat is told, to those who were already there. Only then do the next people stop.
  claim if result is some(beat) {
    @corner.tale.beats == old @corner.tale.beats + [beat]
      and not @corner.is_over
      and every id, before in old @corner.crowd { @corner.crowd[id] == after_beat(before, beat) }
  }

  claim every id in old @corner.crowd.size..@corner.crowd.size {
    @corner.crowd[id] == @callers[id] and @corner.crowd[id].missed == @corner.told_tonight()
  }

  beat = try @corner.play(move)
  welcome_next(edit @corner, @callers)
  beat
}

pub spec fn after_move(evening: Evening, move: Move) -> Evening {
  var after = evening
  _ = after.play(move)
  after
}

pub fn Evening.bow(edit self) {
  claim never panics
  claim terminates
  claim @corner == after_bow(old @corner)

  @corner.bow()
}

spec fn after_bow(corner: Corner) -> Corner {
  var after = corner
  after.bow()
  after
}
