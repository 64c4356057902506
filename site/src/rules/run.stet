// One tale's run of nights on the corner. A single evening is a run of one.
import ./corner { Corner, Format }
import ./evening { Evening, town_size }
import ./listener { Listener }
import ./person { Person }
import ./tale { Beat, Move, Thread, is_answered }

// Each of a serial night's strangers stops after this many of its beats.
const first_night: List<Size> = [0, 0, 0, 0, 1, 1, 2, 2, 3, 3, 4, 5, 6, 7]
const later_night: List<Size> = [0, 0, 1, 2, 3, 4, 5, 6]

// This has the night and the beat for each place in the town's order.
const timetable: List<(Size, Size)> = first_night.map(beat => (1, beat))
  + later_night.map(beat => (2, beat))
  + later_night.map(beat => (3, beat))

claim timetable.size == town_size

// How things stand for someone who's telling their story at home.
pub type Outlook =
  | ended  // They came on the last night, and it's over.
  | coming_back
  | too_late  // They were due on the last night, but its bow came first.
  | left_off  // This is anyone else.

// `past` has each earlier night as its bow left it.
pub type Run {
  town: List<Person>,
  pub readonly past: List<Corner> = [],
  pub readonly evening: Evening,
}
  claim @town.size == town_size and @town.all_distinct(person => person.name)
  claim @past.size < @evening.corner.format.nights
  // Each night takes up the tale where the last one left it.
  claim @evening.corner.tale.beats[..@evening.corner.told_earlier]
    == if @past.last() is some(night) { night.tale.beats } else { [] }
  // Everyone who's due tonight brings just what they heard and paid on earlier nights.
  claim every caller in @evening.callers {
    caller.heard == stood_through(@past, caller.person.name)
      and caller.paid_earlier == gave(@past, caller.person.name)
  }
  claim every name: Text { is_whole_record(@past, name) }
  // Those who are due on a serial's night are just those whom its rule calls.
  claim if @evening.corner.format == :serial { is_called(@evening.callers, @past, @town) }
  claim every pub method {
    @town == old @town
      and @evening.corner.format == old @evening.corner.format
      and @past.starts_with(old @past)
  }

pub fn Run.new(format: Format, seed: Int) -> Run {
  claim never panics
  claim terminates
  claim result.past.is_empty() and result.evening.corner.format == format

  // A crowd's number brings the same people in the same order, to an evening or to a serial.
  single = Evening(seed)
  town = single.callers.map(caller => caller.person)
  evening = match format {
    :single => single
    :serial => Evening.at(Corner(format: format), due_after([], town))
  }

  Run { town, evening }
}

// The first night is 1.
pub fn Run.night(self) -> Int { @past.size + 1 }

pub fn Run.nights(self) -> List<Corner> { @past + [@evening.corner] }

pub fn Run.has_night_to_come(self) -> Bool {
  spec is_open = any thread: Thread { not is_answered(@evening.corner.tale.beats, thread) }
  claim result == (@evening.corner.format == :serial and @past.size < 2 and is_open)

  @night() < @evening.corner.format.nights and not @evening.corner.tale.is_all_told()
}

pub fn Run.is_finished(self) -> Bool { @evening.corner.is_over and not @has_night_to_come() }

// The tally and Count the hat cover tonight alone until a serial's last bow, and then every night.
pub fn Run.counts_every_night(self) -> Bool { @evening.corner.format == :serial and @is_finished() }

// The last of these is always tonight.
pub fn Run.counted_nights(self) -> List<Corner> {
  if @counts_every_night() { @nights() } else { [@evening.corner] }
}

pub fn Run.play(edit self, move: Move) -> Beat? { @evening.play(move) }

pub fn Run.bow(edit self) { @evening.bow() }

// Returns false unless the teller has bowed, with a night still to come.
pub fn Run.begin_next_night(edit self) -> Bool {
  claim never panics
  claim terminates
  claim result == (old @evening.corner.is_over and (old self).has_night_to_come())
  claim if not result { self == old self }
  claim if result {
    @past == old @past + [old @evening.corner]
      and @evening.corner.tale == old @evening.corner.tale
      and @evening.corner.told_tonight() == 0
      and @evening.corner.hat == 0
      and not @evening.corner.is_over
  }

  if not @evening.corner.is_over or not @has_night_to_come() { return false }
  prove every name: Text { is_whole_record(@past + [@evening.corner], name) } by {
    tonight_joins_the_record(self, name)
  }

  @past.push(@evening.corner)
  @evening =
    Evening.at(Corner(format: :serial, tale: @evening.corner.tale), due_after(@past, @town))
  true
}

// Returns who is due on the night after these. They're in the town's order, which is the order in
// which they first came, so regulars are ahead of strangers.
fn due_after(nights: [Corner], town: [Person]) -> List<Listener> {
  proved require town.size == town_size and town.all_distinct(person => person.name)
  claim is_called(result, nights, town)
  claim result.all_distinct(caller => caller.person.name)
  claim every caller in result { caller.is_fresh() }

  var due = List<Listener>()
  for at, person in town {
    invariant is_called(due, nights, town[..at])

    if call_for(nights, person, at) is some(caller) { due.push(caller) }
  }

  due
}

// Returns this person as they'd stop on the night after these, or none if they aren't due then.
// `place` is theirs in the town's order.
fn call_for(nights: [Corner], person: Person, place: Size) -> Listener? {
  proved require place < town_size
  claim if result is some(caller) { caller.person.name == person.name and caller.is_fresh() }
  claim if last_seen(nights, person.name) is some(before) {
    (result is not none) == before.would_come_back()
      and if result is some(caller) {
        caller.person == before.person
          and caller.missed == before.missed
          and caller.heard == before.heard
          and caller.paid_earlier == before.given()
      }
  } else {
    (result is not none) == (nights.size == if place < 14 { 0 } else if place < 22 { 1 } else { 2 })
      and if result is some(caller) { caller.heard.is_empty() and caller.paid_earlier == 0 }
  }

  (night, beat) = timetable[place]
  match last_seen(nights, person.name) {
    some(before) => if before.would_come_back() { before.as_regular() } else { none }
    none => if night == nights.size + 1 { Listener(person, beat) } else { none }
  }
}

// Returns them as they were on the last of these nights that they stopped.
fn last_seen(nights: [Corner], name: Str) -> Listener? {
  nights.last_where(night => night.listener_named(name) is not none)?.listener_named(name)
}

// Returns all who stopped on these nights, as last seen, in the order that they first came.
pub fn Run.seen_on(self, nights: [Corner]) -> List<Listener> {
  @town.filter_map(person => last_seen(nights, person.name))
}

pub fn Run.everyone(self) -> List<Listener> { @seen_on(@nights()) }

// Returns those who'd be due tomorrow if the teller bowed now.
pub fn Run.returning(self) -> List<Listener> {
  if not @has_night_to_come() { return [] }
  @everyone().filter(listener => listener.would_come_back())
}

// Returns tonight's crowd, each at their id. After the bow they're followed by any regulars who
// weren't yet due, and after the last bow by everyone else who ever stopped.
pub fn Run.folk(self) -> List<Listener> {
  corner = @evening.corner
  if not corner.is_over { return corner.crowd }
  others = if @has_night_to_come() { @returning() } else { @everyone() }
  corner.crowd + others.filter(other => corner.listener_named(other.person.name) is none)
}

// `listener` is one of the folk. Nobody is said to be coming back until the teller has bowed.
pub fn Run.outlook_for(self, listener: Listener) -> Outlook {
  corner = @evening.corner
  if @is_finished() {
    if corner.listener_named(listener.person.name) is not none { return :ended }
    return if listener.would_come_back() { :too_late } else { :left_off }
  }

  if corner.is_over and listener.would_come_back() { :coming_back } else { :left_off }
}

// Returns each night's hat, with nothing for a night that hasn't been told.
pub fn Run.hats(self) -> List<Int> {
  claim result.size == if @evening.corner.format == :serial { 3 } else { 1 }
  claim every at, pence in result { pence == (@nights().get(at)?.hat else 0) }

  var hats = @nights().map(night => night.hat)
  hats.grow_by(@evening.corner.format.nights - hats.size, 0)
  hats
}

pub fn Run.leanest(self) -> Int {
  claim @hats().has(result) and every pence in @hats() { result <= pence }

  @hats().min() else panic("there's always a night")
}

// This is taken from the tale itself, and not from anyone's memory of it.
spec fn stood_through(nights: [Corner], name: Str) -> [Beat] {
  night = nights.last() else return []
  stood_through(nights[..nights.size - 1], name) + part_of(night, name)
}

spec fn part_of(night: Corner, name: Str) -> [Beat] {
  listener = night.listener_named(name) else return []
  night.tale.beats[night.told_earlier..][listener.missed..listener.missed + listener.stayed()]
}

spec fn gave(nights: [Corner], name: Str) -> Int { nights.sum(night => gift_on(night, name)) }

spec fn gift_on(night: Corner, name: Str) -> Int { night.listener_named(name)?.paid else 0 }

// When they were last seen, they had heard all that they'd stood through, and had paid at most
// once.
spec fn is_whole_record(nights: [Corner], name: Str) -> Bool {
  nights.count(night => gift_on(night, name) > 0) <= 1
    and (nights.count(night => gift_on(night, name) > 0) == 0) == (gave(nights, name) == 0)
    and match last_seen(nights, name) {
      some(last) => last.heard == stood_through(nights, name) and last.given() == gave(nights, name)
      none => stood_through(nights, name).is_empty() and gave(nights, name) == 0
    }
}

spec fn is_called(callers: [Listener], nights: [Corner], town: [Person]) -> Bool {
  (every caller in callers {
    any at in 0..town.size { call_for(nights, town[at], at) == caller }
  })
    and every at, person in town {
      if call_for(nights, person, at) is some(caller) { callers.has(caller) }
    }
}

// Tonight's listeners know exactly the beats that they've stood through, on whichever night.
pub proof fn knows_just_what_they_stood_through(run: Run) {
  claim every listener in run.evening.corner.crowd {
    listener.heard == stood_through(run.past + [run.evening.corner], listener.person.name)
  }
}

// Nobody's money is in two nights' hats.
pub proof fn nobody_pays_twice(run: Run, name: Text) {
  claim (run.past + [run.evening.corner]).count(night => gift_on(night, name) > 0) <= 1

  tonight_joins_the_record(run, name)
}

proof fn tonight_joins_the_record(run: Run, name: Text) {
  claim is_whole_record(run.past + [run.evening.corner], name)

  (past, tonight) = (run.past, run.evening.corner)
  nights = past + [tonight]
  prove is_whole_record(past, name)
  prove nights[..nights.size - 1] == past
  prove stood_through(nights, name) == stood_through(past, name) + part_of(tonight, name)
  prove gave(nights, name) == gave(past, name) + gift_on(tonight, name)
  if tonight.listener_named(name) is some(listener) {
    prove last_seen(nights, name) == listener
    prove listener.heard[..listener.remembered] == stood_through(past, name)
    prove listener.heard[listener.remembered..] == part_of(tonight, name)
    prove listener.paid_earlier == gave(past, name)
  } else {
    prove last_seen(nights, name) == last_seen(past, name)
  }
}
