// The street corner: the tale so far, everyone who has stopped to hear it tonight, and the hat.
import ./listener { Listener, gives_only_a_toss, has_same_past }
import ./tale { Beat, Move, Tale, Thread }

// A tale is told over this many nights at most, and the light goes after this many beats of each.
pub table Format | nights: Size | beats: Size {
  single         | 1            | 16
  serial         | 3            | 10
}

// It takes this many listeners to make a ring.
pub const ring_size = 6

// A listener's id is their position in the crowd, where they stay even after they've gone home.
pub data Gift { giver: Size, pence: Size }

pub type Corner {
  pub readonly format: Format = :single,
  pub readonly tale: Tale = Tale(),
  pub readonly told_earlier: Size = 0,  // This many of its beats were told on earlier nights.
  pub readonly crowd: List<Listener> = [],
  pub readonly gifts: List<Gift> = [],
  pub readonly hat: Int = 0,
  pub readonly is_over: Bool = false,
}
  claim 0 <= @tale.beats.size - @told_earlier <= @format.beats
  claim every listener in @crowd {
    knows_only_their_part(listener, @tale.beats[@told_earlier..])
  }
  // Each person has one place in the crowd, and each place pays at most once.
  claim @crowd.all_distinct(listener => listener.person.name)
  claim every later in 0..@gifts.size {
    every earlier in 0..later { @gifts[earlier].giver != @gifts[later].giver }
  }
  claim every gift in @gifts {
    gift.giver < @crowd.size and gift.pence > 0 and @crowd[gift.giver].paid == gift.pence
  }
  // The hat holds exactly what was put in it, which is exactly what left people's purses.
  claim @hat == @gifts.sum(gift => gift.pence)
  claim @hat == @crowd.sum(listener => listener.paid)
  // No method, including one that's added later, can rewrite what has already happened.
  claim every pub method {
    @format == old @format and @told_earlier == old @told_earlier
  }
  claim every pub method {
    @tale.beats.size >= old @tale.beats.size
      and @tale.beats[..old @tale.beats.size] == old @tale.beats
  }
  claim every pub method {
    @crowd.size >= old @crowd.size
      and every id, before in old @crowd { carries_on(before, @crowd[id]) }
  }
  claim every pub method {
    @gifts.size >= old @gifts.size and @gifts[..old @gifts.size] == old @gifts
  }
  // Only a ring is asked for money, so without one nothing is given but what's tossed.
  claim every pub method {
    old @ring() >= 6 or every id, before in old @crowd { gives_only_a_toss(before, @crowd[id]) }
  }
  claim every pub method {
    every id in old @crowd.size..@crowd.size { @crowd[id].paid == 0 }
  }
  // Nothing is told or given after the bow.
  claim every pub method {
    if old @is_over { @is_over and @tale == old @tale and @hat == old @hat }
  }
  // Nobody is let in on a beat that was told before they stopped.
  claim every pub method {
    every id in old @crowd.size..@crowd.size { @crowd[id].missed >= old @told_tonight() }
  }

// Tonight a listener has heard each beat from when they came until they left, and no other.
spec fn knows_only_their_part(listener: Listener, beats: [Beat]) -> Bool {
  end = listener.missed + listener.stayed()
  end <= beats.size
    and listener.heard[listener.remembered..] == beats[listener.missed..end]
    and (end == beats.size or not listener.is_present())
}

// They're the same person, who stopped at the same time. A payment is final, and so is leaving.
spec fn carries_on(before: Listener, after: Listener) -> Bool {
  has_same_past(after, before)
    and after.heard.size >= before.heard.size
    and (before.paid == 0 or after.paid == before.paid)
    and (before.is_present() or after == before)
}

// `tale` is as the last night left it.
pub fn Corner.new(format: Format = :single, take tale: Tale = Tale()) -> Corner {
  claim result.format == format and result.tale == tale and result.told_earlier == tale.beats.size
  claim result.crowd.is_empty() and result.hat == 0 and not result.is_over

  Corner { format, told_earlier: tale.beats.size, tale }
}

pub fn Corner.told_tonight(self) -> Size { @tale.beats.size - @told_earlier }

pub fn Corner.beats_left(self) -> Int { @format.beats - @told_tonight() }

pub fn Corner.has_more_to_tell(self) -> Bool { @beats_left() > 0 and not @tale.is_all_told() }

// Someone who has only just stopped isn't part of the ring until they've stayed through a beat.
pub fn Corner.ring(self) -> Int {
  claim result
    == @crowd.count(listener => listener.is_present() and listener.missed < @told_tonight())

  @crowd.count(listener => listener.is_present() and listener.stayed() > 0)
}

pub fn Corner.has_ring(self) -> Bool { @ring() >= ring_size }

pub fn Corner.has_gone_home(self, id: Int) -> Bool { @is_over or not @crowd[id].is_present() }

pub fn Corner.listener_named(self, name: Str) -> read Listener? {
  @crowd.first_where(listener => listener.person.name == name)
}

// Counts those present who like this kind of mystery best.
pub fn Corner.fans_of(self, thread: Thread) -> Int {
  @crowd.count(listener => listener.is_present() and listener.person.fancy == thread)
}

// What the hat would gain if it went round now.
pub fn Corner.on_offer(self) -> Int { @crowd.sum(listener => listener.offer()) }

// Returns the beat that this move would add, or none if it can't be made now.
pub fn Corner.beat_for(self, move: Move) -> Beat? {
  // The limits are spelled out, so that a slip in a constant can't carry the claim with it.
  spec is_light = @tale.beats.size - @told_earlier < if @format == :serial { 10 } else { 16 }
  spec is_allowed = not @is_over and is_light and (move != :pass_hat or @ring() >= 6)
  claim result == if is_allowed { @tale.beat_for(move) } else { none }

  if @is_over or @beats_left() == 0 { return none }
  if move == :pass_hat and not @has_ring() { return none }
  @tale.beat_for(move)
}

// A newcomer has missed all of tonight's beats so far, and has heard none and paid nothing.
pub fn Corner.welcome(edit self, take newcomer: Listener) {
  proved require every listener in @crowd { listener.person.name != newcomer.person.name }
  proved require newcomer.missed == @told_tonight() and newcomer.is_fresh()
  claim self == Corner { ..old self, crowd: old @crowd + [newcomer] }
  claim @ring() == old @ring() and gone_from(@crowd) == gone_from(old @crowd)

  @crowd.push(newcomer)
}

pub spec fn differs_only_in_crowd(a: Corner, b: Corner) -> Bool {
  a == Corner { ..b, crowd: a.crowd }
}

pub spec fn gone_from(crowd: [Listener]) -> Int {
  crowd.count(listener => not listener.is_present())
}

// Makes the move, if it can be made, and returns the beat that the street heard.
pub fn Corner.play(edit self, move: Move) -> Beat? {
  claim result == (old self).beat_for(move)
  claim if result is none { self == old self }
  claim if result is some(beat) { @tale.beats == old @tale.beats + [beat] and not @is_over }
  claim if result == :hat { old @ring() >= ring_size }
  claim if result is not some(:answer(_)) {
    @hat == old @hat + if result == :hat { (old self).on_offer() } else { 0 }
  }

  claim if result != :hat {
    every id, before in old @crowd { gives_only_a_toss(before, @crowd[id]) }
  }

  // What becomes of each listener depends on that listener and the beat, and on nothing else.
  claim if result is some(beat) {
    @crowd.size == old @crowd.size
      and every id, before in old @crowd { @crowd[id] == after_beat(before, beat) }
  }

  beat = try @beat_for(move)
  if beat == :hat { @collect() }
  @tell(move, beat)
  beat
}

// Those present hear the beat, and the hat takes whatever they toss.
fn Corner.tell(edit self, move: Move, beat: Beat) {
  proved require @tale.beat_for(move) == beat and @beats_left() > 0
  claim @tale.beats == old @tale.beats + [beat] and @is_over == old @is_over
  claim beat is :answer(_) or @hat == old @hat
  claim @crowd.size == old @crowd.size
  claim every id, before in old @crowd { @crowd[id] == after_hearing(before, beat) }

  _ = @tale.tell(move)
  for giver in 0..@crowd.size {
    // Those before this giver have heard the beat, and the rest are as they were.
    invariant @crowd.size == old @crowd.size
    invariant every id in 0..giver { @crowd[id] == after_hearing((old @crowd)[id], beat) }
    invariant every id in giver..@crowd.size { @crowd[id] == (old @crowd)[id] }
    invariant beat is :answer(_) or @hat == old @hat

    paid_before = @crowd[giver].paid
    @crowd[giver].hear(beat)
    pence = @crowd[giver].paid - paid_before
    if pence > 0 { @gifts.push(Gift { giver, pence }) }
    prove @hat + pence == @crowd.sum(listener => listener.paid) <= 30 * @crowd.size
    @hat += pence
  }
}

pub spec fn after_beat(listener: Listener, beat: Beat) -> Listener {
  after_hearing(if beat == :hat { after_paying(listener) } else { listener }, beat)
}

spec fn after_hearing(listener: Listener, beat: Beat) -> Listener {
  var after = listener
  after.hear(beat)
  after
}

spec fn after_paying(listener: Listener) -> Listener {
  var after = listener
  _ = after.pay()
  after
}

// Ends the evening. The hat goes round one last time, if there's a ring to pass it to.
pub fn Corner.bow(edit self) {
  claim @is_over and @tale == old @tale
  claim if old @is_over { self == old self }
  spec is_passed = not old @is_over and old @ring() >= 6
  claim @hat == old @hat + if is_passed { (old self).on_offer() } else { 0 }

  // A bow isn't a beat, so all that it can do to a listener is take their gift.
  claim @crowd.size == old @crowd.size
  claim every id, before in old @crowd {
    @crowd[id] == if is_passed { after_paying(before) } else { before }
  }

  if not @is_over and @has_ring() { @collect() }
  @is_over = true
}

fn Corner.collect(edit self) {
  claim @tale == old @tale and @is_over == old @is_over
  claim @hat == old @hat + (old self).on_offer()
  claim @crowd.size == old @crowd.size
  claim every id, before in old @crowd { @crowd[id] == after_paying(before) }

  for giver in 0..@crowd.size {
    // Those before this giver have paid what they offered, and the rest are as they were.
    invariant @crowd.size == old @crowd.size
    invariant every id in 0..giver { @crowd[id] == after_paying((old @crowd)[id]) }
    invariant every id in giver..@crowd.size { @crowd[id] == (old @crowd)[id] }
    invariant @hat == old @hat + (old @crowd)[..giver].sum(listener => listener.offer())

    pence = @crowd[giver].pay()
    if pence > 0 { @gifts.push(Gift { giver, pence }) }

    // No purse has more than 30p, so the hat can't overflow.
    prove @hat + pence == @crowd.sum(listener => listener.paid) <= 30 * @crowd.size
    @hat += pence
  }
}
