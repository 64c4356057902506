// One tale's run of nights on the corner. A single evening is a run of one.
import random
import ./corner { Corner, Format }
import ./evening { Evening, town_size, townsfolk }
import ./listener { Listener }
import ./person { Person }
import ./tale { Beat, Move }

// Each of a serial night's strangers stops after this many of its beats.
const first_night: List<Size> = [0, 0, 0, 0, 1, 1, 2, 2, 3, 3, 4, 5, 6, 7]
const later_night: List<Size> = [0, 0, 1, 2, 3, 4, 5, 6]

// This has the night and the beat for each place in the town's order.
const timetable: List<(Size, Size)> = first_night.map(beat => (1, beat))
  + later_night.map(beat => (2, beat))
  + later_night.map(beat => (3, beat))

claim timetable.size == town_size

// Someone who `left_off` doesn't know how the tale ends, and won't be back for it. Someone who was
// `too_late` meant to hear the last night, but its bow came before they were due.
pub type Outlook = ended | left_off | coming_back | too_late

// `past` has each earlier night as its bow left it.
pub type Run {
  town: List<Person>,
  pub readonly past: List<Corner> = [],
  pub readonly evening: Evening,
}

pub fn Run.new(format: Format, seed: Int) -> Run {
  var rng = random.new(seed)
  town = townsfolk(edit rng)
  evening = match format {
    :single => Evening(seed)
    :serial => Evening.at(Corner(format: format), due_after([], town))
  }

  Run { town, evening }
}

// The first night is 1.
pub fn Run.night(self) -> Int { @past.size + 1 }

pub fn Run.nights(self) -> List<Corner> { @past + [@evening.corner] }

pub fn Run.has_night_to_come(self) -> Bool {
  @night() < @evening.corner.format.nights and not @evening.corner.tale.is_all_told()
}

pub fn Run.is_finished(self) -> Bool { @evening.corner.is_over and not @has_night_to_come() }

pub fn Run.play(edit self, move: Move) -> Beat? { @evening.play(move) }

pub fn Run.bow(edit self) { @evening.bow() }

// Returns false unless the teller has bowed, with a night still to come.
pub fn Run.begin_next_night(edit self) -> Bool {
  if not @evening.corner.is_over or not @has_night_to_come() { return false }
  @past.push(@evening.corner)
  @evening =
    Evening.at(Corner(format: :serial, tale: @evening.corner.tale), due_after(@past, @town))
  true
}

// Returns who is due on the night after these. They're in the town's order, which is the order in
// which they first came, so regulars are ahead of strangers.
fn due_after(nights: [Corner], town: [Person]) -> List<Listener> {
  var due = List<Listener>()
  for at, person in town {
    (night, beat) = timetable[at]
    match last_seen(nights, person.name) {
      some(before) => if before.would_come_back() { due.push(before.as_regular()) }
      none => if night == nights.size + 1 { due.push(Listener(person, beat)) }
    }
  }

  due
}

// Returns them as they were on the last of these nights that they stopped.
fn last_seen(nights: [Corner], name: Str) -> Listener? {
  var seen: Listener? = none
  for night in nights {
    if night.listener_named(name) is some(listener) { seen = listener }
  }

  seen
}

// Returns everyone who has ever stopped, as they were last seen, in the order that they first came.
pub fn Run.everyone(self) -> List<Listener> {
  nights = @nights()
  @town.filter_map(person => last_seen(nights, person.name))
}

// Returns those who'd be due tomorrow if the teller bowed now.
pub fn Run.returning(self) -> List<Listener> {
  if not @has_night_to_come() { return [] }
  @everyone().filter(listener => listener.would_come_back())
}

// Returns tonight's crowd, each at their id. After the bow they're followed by any regulars who
// weren't yet due, and after the last bow by everyone else who ever stopped.
pub fn Run.folk(self) -> List<Listener> {
  corner = @evening.corner
  if not corner.is_over { return corner.crowd }
  others = if @has_night_to_come() { @returning() } else { @everyone() }
  corner.crowd + others.filter(other => corner.listener_named(other.person.name) is none)
}

// `listener` is one of the folk. Nobody is said to be coming back until the teller has bowed.
pub fn Run.outlook_for(self, listener: Listener) -> Outlook {
  corner = @evening.corner
  if @is_finished() {
    if corner.listener_named(listener.person.name) is not none { return :ended }
    return if listener.would_come_back() { :too_late } else { :left_off }
  }

  if corner.is_over and listener.would_come_back() { :coming_back } else { :left_off }
}

// Returns each night's hat, with nothing for a night that hasn't been told.
pub fn Run.hats(self) -> List<Int> {
  var hats = @nights().map(night => night.hat)
  hats.grow_by(@evening.corner.format.nights - hats.size, 0)
  hats
}

pub fn Run.leanest(self) -> Int { @hats().min() else panic("there's always a night") }
