// An evening: a corner, and the townsfolk who'll come by it. The seed decides who comes when, and
// the teller's moves don't, so the same crowd can be tried again.
import random
import ./corner { Corner }
import ./person { Person, Trade }
import ./tale { Beat, Move, Thread }

pub const town_size = 30

const early_comers = 4

// How many people stop after each beat, before this is shuffled. Nobody comes for the last beats.
const footfall: List<Int> = [1, 1, 1, 1, 1, 2, 2, 2, 2, 2, 2, 3, 3, 3]

claim early_comers + footfall.sum() == town_size

table names_of(trade: Trade) -> [Str; 3] {
  :banker    => ["Mr. Grice", "Mr. Pomfret", "Mr. Osei"]
  :doctor    => ["Dr. Anand", "Dr. Quill", "Dr. Voss"]
  :duchess   => ["Lady Maud", "Lady Ottilie", "Lady Zenobia"]
  :baker     => ["Bess", "Anselm", "Dorcas"]
  :constable => ["Hobbs", "Tuckett", "Mbeki"]
  :sailor    => ["Old Kit", "Inigo", "Salt Meg"]
  :nun       => ["Sister Agnes", "Sister Clare", "Sister Perpetua"]
  :sweep     => ["Wick", "Tam", "Jory"]
  :poet      => ["Lucian", "Isolde", "Hafiz"]
  :child     => ["Pip", "Nell", "Little Mo"]
}

// `to_come` has the group that will stop after each beat.
pub type Evening { pub readonly corner: Corner, to_come: List<List<Person>> }

pub fn Evening.new(seed: Int) -> Evening {
  var rng = random.new(seed)
  var town = townsfolk(edit rng)
  var corner = Corner()
  for person in leave_home(edit town, early_comers) { corner.welcome(person) }

  var sizes = footfall
  rng.shuffle(edit sizes)
  Evening { corner, to_come: sizes.map(size => leave_home(edit town, size)) }
}

fn townsfolk(edit rng: random.Rng) -> List<Person> {
  // Each kind of mystery has the same number of admirers.
  var fancies = List.filled_by(town_size, i => Thread.all[i % Thread.all.size])
  rng.shuffle(edit fancies)

  var town = List<Person>()
  for trade in Trade.all {
    for name in names_of(trade) {
      spare_time = trade.spare_time + rng.below(3) - 1
      town.push(Person { name, trade, fancy: fancies[town.size], spare_time })
    }
  }

  rng.shuffle(edit town)
  town
}

fn leave_home(edit town: List<Person>, count: Int) -> List<Person> {
  group = town[..count].list()
  town.remove_range(0, count)
  group
}

pub fn Evening.play(edit self, move: Move) -> Beat? {
  beat = try @corner.play(move)
  if @to_come.get(@corner.tale.beats.size - 1) is some(group) {
    for person in group { @corner.welcome(person) }
  }

  beat
}

pub fn Evening.bow(edit self) { @corner.bow() }
