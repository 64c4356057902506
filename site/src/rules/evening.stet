// An evening: a corner, and the townsfolk who'll come by it. The seed decides who comes when, and
// the teller's moves don't, so the same crowd can be tried again.
import random
import ./corner { Corner, after_beat, after_move, has_just_stopped, has_same_figures }
import ./person { Person, Trade }
import ./tale { Beat, Move, Thread }

pub const town_size = 30

const early_comers = 4

// How many people stop after each beat, before this is shuffled. Nobody comes for the last beats.
const footfall: List<Size> = [1, 1, 1, 1, 1, 2, 2, 2, 2, 2, 2, 3, 3, 3]

claim early_comers + footfall.sum() == town_size

table names_of(trade: Trade) -> [Str; 3] {
  :banker    => ["Mr. Grice", "Mr. Pomfret", "Mr. Osei"]
  :doctor    => ["Dr. Anand", "Dr. Quill", "Dr. Voss"]
  :duchess   => ["Lady Maud", "Lady Ottilie", "Lady Zenobia"]
  :baker     => ["Bess", "Anselm", "Dorcas"]
  :constable => ["Hobbs", "Tuckett", "Mbeki"]
  :sailor    => ["Old Kit", "Inigo", "Salt Meg"]
  :nun       => ["Sister Agnes", "Sister Clare", "Sister Perpetua"]
  :sweep     => ["Wick", "Tam", "Jory"]
  :poet      => ["Lucian", "Isolde", "Hafiz"]
  :child     => ["Pip", "Nell", "Little Mo"]
}

// Everyone in town, with their trade.
const roll: List<(Text, Trade)> =
  Trade.all.flat_map(trade => names_of(trade).map(name => (Text(name), trade)))

// `town` is in the order in which people will stop, and `group_sizes` says how many stop after each
// beat.
pub type Evening { pub readonly corner: Corner, town: List<Person>, group_sizes: List<Size> }
  claim @town.all_distinct(person => person.name)
  claim came_in_order(@corner, @town)
  claim @town.size == early_comers + @group_sizes.sum()
  // How many have come depends on how many beats have been told, and not on which.
  claim @corner.crowd.size
    == early_comers + @group_sizes[..min(@corner.tale.beats.size, @group_sizes.size)].sum()
  claim every pub method { @town == old @town and @group_sizes == old @group_sizes }

spec fn came_in_order(corner: Corner, town: [Person]) -> Bool {
  corner.crowd.size <= town.size
    and every id, listener in corner.crowd { listener.person == town[id] }
}

pub fn Evening.new(seed: Int) -> Evening {
  claim never panics
  claim terminates
  claim result.corner.tale.beats.is_empty() and not result.corner.is_over

  var rng = random.new(seed)
  town = townsfolk(edit rng)
  var corner = Corner()
  welcome_next(edit corner, town, early_comers)

  var group_sizes = footfall
  rng.shuffle(edit group_sizes)
  Evening { corner, town, group_sizes }
}

fn townsfolk(edit rng: random.Rng) -> List<Person> {
  claim result.size == town_size and result.all_distinct(person => person.name)

  // Each kind of mystery has the same number of admirers.
  var fancies = List.filled_by(town_size, i => Thread.all[i % Thread.all.size])
  rng.shuffle(edit fancies)

  var town = List<Person>()
  for at, (name, trade) in roll {
    spare_time = trade.spare_time + rng.below(3) - 1
    town.push(Person { name, trade, fancy: fancies[at], spare_time })
  }

  rng.shuffle(edit town)
  town
}

fn welcome_next(edit corner: Corner, town: [Person], count: Size) {
  proved require town.all_distinct(person => person.name) and came_in_order(corner, town)
  proved require corner.crowd.size + count <= town.size
  claim came_in_order(corner, town)
  claim corner.tale == old corner.tale and corner.is_over == old corner.is_over
  claim corner.hat == old corner.hat and corner.gifts == old corner.gifts
  claim has_same_figures(corner, old corner)
  claim corner.crowd.size == old corner.crowd.size + count
  claim every id, before in old corner.crowd { corner.crowd[id] == before }
  claim every id in old corner.crowd.size..corner.crowd.size {
    has_just_stopped(corner.crowd[id], town[id], corner.tale)
  }

  for _ in 0..count { corner.welcome(town[corner.crowd.size]) }
}

pub fn Evening.play(edit self, move: Move) -> Beat? {
  claim never panics
  claim terminates
  claim result == (old @corner).beat_for(move)
  claim if result is none { self == old self }
  claim @corner.gifts.starts_with(old @corner.gifts)
  claim @corner.hat == old @corner.hat + if result == :hat { (old @corner).on_offer() } else { 0 }
  claim has_same_figures(@corner, after_move(old @corner, move))

  // One beat is told, to those who were already there. Only then do the next people stop.
  claim if result is some(beat) {
    @corner.tale.beats == old @corner.tale.beats + [beat]
      and not @corner.is_over
      and every id, before in old @corner.crowd { @corner.crowd[id] == after_beat(before, beat) }
  }

  claim every id in old @corner.crowd.size..@corner.crowd.size {
    has_just_stopped(@corner.crowd[id], @town[id], @corner.tale)
  }

  beat = try @corner.play(move)
  if @group_sizes.get(@corner.tale.beats.size - 1) is some(size) {
    welcome_next(edit @corner, @town, size)
  }

  beat
}

pub fn Evening.bow(edit self) {
  claim never panics
  claim terminates
  claim @corner == after_bow(old @corner)

  @corner.bow()
}

spec fn after_bow(corner: Corner) -> Corner {
  var after = corner
  after.bow()
  after
}
