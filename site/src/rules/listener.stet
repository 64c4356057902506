// One listener's mind. It's given each beat that they hear and nothing else, so it can't know what
// was said before they came, or what anyone else is thinking.
import ./person { Person }
import ./tale { Answer, Beat, Clue, Depth, Thread, depth_of, is_answered, is_asked, is_pending }

pub const most_curiosity = 10
const first_curiosity = 5

// One more question than this is too many to keep straight.
const most_questions = 3

// Someone who has their answer and leaves tosses this many pence into the hat.
pub const parting_gift = 2

pub type Curiosity = Int where 0 <= it <= most_curiosity

// How a beat strikes someone, and what that does to their curiosity and their confusion.
pub table Reaction | label: Str  | curiosity: Int | confusion: Int {
  hooked           | "hooked"    | 2              | 0
  swamped          | "swamped"   | -1             | 2
  intrigued        | "intrigued" | 1              | 0
  lost             | "lost"      | 0              | 1
  caught_up        | "caught up" | 2              | -2
  bored            | "bored"     | -2             | 0
  thrilled         | "thrilled"  | -1             | 0
  baffled          | "baffled"   | 0              | 2
  restless         | "restless"  | -2             | 0
}

pub type Departure = confused | satisfied | incurious | out_of_time

pub type Listener {
  pub readonly person: Person,
  pub readonly missed: Size,  // This many of tonight's beats were told before they came.
  pub readonly heard: List<Beat> = [],
  pub readonly remembered: Size = 0,  // They heard this many of those on earlier nights.
  pub readonly curiosity: Curiosity = first_curiosity,
  pub readonly confusion: Size = 0,
  pub readonly paid: Size = 0,  // This went into tonight's hat.
  pub readonly paid_earlier: Size = 0,
}
  // Nobody stays longer than they can spare, or gives more than they have.
  claim 0 <= @heard.size - @remembered <= @person.spare_time
  claim @paid + @paid_earlier <= @person.trade.purse
  // Whoever has paid has heard some question and its answer.
  claim if @paid + @paid_earlier > 0 {
    any thread: Thread { is_asked(@heard, thread) and is_answered(@heard, thread) }
  }
  // Nobody pays twice, or gets their money back.
  claim @paid == 0 or @paid_earlier == 0
  claim every pub method { old @paid == 0 or @paid == old @paid }
  // Nothing that happens tonight changes what they brought with them.
  claim every pub method { has_same_past(self, old self) }
  // Curiosity and confusion move only when a beat is heard, so nothing else can send them home.
  claim every pub method {
    if @heard == old @heard {
      @curiosity == old @curiosity and @confusion == old @confusion
    }
  }

// They're the same person, who stopped at the same time with the same memories and the same purse.
pub spec fn has_same_past(a: Listener, b: Listener) -> Bool {
  a.person == b.person
    and a.missed == b.missed
    and a.remembered == b.remembered
    and a.heard[..a.remembered] == b.heard[..b.remembered]
    and a.paid_earlier == b.paid_earlier
}

// They've heard nothing and paid nothing tonight, and their mind is at rest.
pub spec fn Listener.is_fresh(self) -> Bool {
  @heard.size == @remembered and @paid == 0 and @curiosity == 5 and @confusion == 0
}

pub fn Listener.new(person: Person, missed: Size) -> Listener {
  claim result.person == person and result.missed == missed
  claim result.heard.is_empty() and result.paid_earlier == 0
  claim result.is_fresh() and result.is_present()

  Listener { person, missed }
}

// Says whether they'd come another night, if tonight's bow were now.
pub fn Listener.would_come_back(self) -> Bool {
  claim result == (@loose_ends() > 0 and (@is_present() or @departure() == :out_of_time))

  // Nobody who was driven off comes back for more.
  claim if result { @curiosity > 0 and @confusion < @person.trade.patience }

  not @waiting_for().is_empty() and @departure() is none | some(:out_of_time)
}

// Returns them as they'll be when they stop on a later night, at the same point as before.
pub fn Listener.as_regular(self) -> Listener {
  proved require @would_come_back()
  claim result.person == @person and result.missed == @missed
  claim result.heard == @heard and result.paid_earlier == @paid + @paid_earlier
  claim result.is_fresh() and result.is_present() and result.is_regular()

  Listener {
    person: @person,
    missed: @missed,
    heard: @heard,
    remembered: @heard.size,
    paid_earlier: @given(),
  }
}

pub fn Listener.is_regular(self) -> Bool { @remembered > 0 }

// Counts the beats that they've heard tonight.
pub fn Listener.stayed(self) -> Size { @heard.size - @remembered }

// What they've paid, on whichever night.
pub fn Listener.given(self) -> Size { @paid + @paid_earlier }

pub fn Listener.cares_about(self, thread: Thread) -> Bool {
  claim result == (@heard.has(:opening(thread)) or @heard.has(:recap(thread)))

  is_asked(@heard, thread)
}

pub fn Listener.waiting_for(self) -> List<Thread> {
  claim every thread: Thread {
    result.has(thread) == (@cares_about(thread) and not is_answered(@heard, thread))
  }

  claim result.size == @loose_ends()

  Thread.all.filter(thread => is_pending(@heard, thread))
}

// Counts the questions that they've heard, and whose answers they haven't.
spec fn Listener.loose_ends(self) -> Int {
  Thread.all.count(thread => @cares_about(thread) and not is_answered(@heard, thread))
}

// The last beat that they heard thrilled them, and left them waiting for nothing.
spec fn Listener.had_all_they_wanted(self) -> Bool {
  @heard.last() is some(:answer(answer))
    and is_asked(@heard[..@heard.size - 1], answer.thread)
    and @loose_ends() == 0
}

pub fn Listener.time_left(self) -> Int { @person.spare_time - @stayed() }

// Returns why they've gone, or none if they're still here.
pub fn Listener.departure(self) -> Departure? {
  // The reason that's given is a true one.
  claim if result == :confused { @confusion >= @person.trade.patience }
  claim if result == :incurious { @curiosity == 0 and not @had_all_they_wanted() }
  claim if result == :satisfied { @curiosity == 0 and @had_all_they_wanted() }
  claim if result == :out_of_time { @heard.size - @remembered == @person.spare_time }

  // Where several are true, confusion comes first and time comes last.
  claim if @confusion >= @person.trade.patience { result == :confused }
  claim if @curiosity == 0 { result != :out_of_time }

  if @confusion >= @person.trade.patience { return :confused }
  if @curiosity == 0 {
    was_thrilled = @heard.last() is some(beat) and @reaction_to(beat) == :thrilled
    return if was_thrilled and @waiting_for().is_empty() { :satisfied } else { :incurious }
  }

  if @time_left() == 0 { return :out_of_time }
  none
}

pub fn Listener.is_present(self) -> Bool {
  spec has_time = @heard.size - @remembered < @person.spare_time
  claim result == (@curiosity > 0 and @confusion < @person.trade.patience and has_time)

  @departure() is none
}

pub fn Listener.reaction_to(self, beat: Beat) -> Reaction {
  claim if beat is :answer(answer) {
    result == if @cares_about(answer.thread) { Reaction.thrilled } else { Reaction.baffled }
  }

  claim if beat is :clue(clue) {
    result == if @cares_about(clue.thread) { Reaction.intrigued } else { Reaction.lost }
  }

  claim if beat is :recap(thread) {
    result == if @cares_about(thread) { Reaction.bored } else { Reaction.caught_up }
  }

  claim if beat is :opening(_) {
    result == if @loose_ends() >= 3 { Reaction.swamped } else { Reaction.hooked }
  }

  claim if beat == :hat { result == :restless }

  match beat {
    :opening(_) => if @waiting_for().size < most_questions { :hooked } else { :swamped }
    :clue(clue) => if @cares_about(clue.thread) { :intrigued } else { :lost }
    :recap(thread) => if @cares_about(thread) { :bored } else { :caught_up }
    :answer(answer) => if @cares_about(answer.thread) { :thrilled } else { :baffled }
    :hat => :restless
  }
}

// Someone who has gone hears nothing, and so doesn't come back tonight. Someone who goes with their
// answer tosses their coins as they do.
pub fn Listener.hear(edit self, beat: Beat) {
  claim if (old self).is_present() { @heard == old @heard + [beat] } else { self == old self }
  claim @person == old @person and @missed == old @missed
  claim gives_only_a_toss(old self, self)

  // Only an answer to a question that they heard can cost them anything.
  claim if @paid != old @paid { (old self).reaction_to(beat) == :thrilled }

  // Only a beat about a question that they've heard, now or earlier, makes them more curious.
  claim if @curiosity > old @curiosity { beat.thread() is some(thread) and @cares_about(thread) }

  // Their mind moves by the reaction that the page shows for them, and by no other.
  spec felt = (old self).reaction_to(beat)
  spec relish = if felt.curiosity > 0 and beat.thread() == (old @person).fancy { 1 } else { 0 }
  claim if (old self).is_present() {
    wandering = if @loose_ends() == 0 { 2 } else { 0 }
    @curiosity == max(0, min(old @curiosity + felt.curiosity + relish - wandering, 10))
      and @confusion == max(0, old @confusion + felt.confusion)
  }

  // A clue or an answer confuses them just when they missed its question.
  claim if (old self).is_present()
      and beat is :clue(_) | :answer(_)
      and beat.thread() is some(thread) {
    (@confusion > old @confusion) == not @cares_about(thread)
  }

  if not @is_present() { return }
  reaction = @reaction_to(beat)
  @heard.push(beat)

  var change = reaction.curiosity
  if change > 0 and beat.thread() == @person.fancy { change += 1 }

  // With no answer to wait for, the mind wanders.
  if @waiting_for().is_empty() { change -= 2 }
  @curiosity = (@curiosity + change).clamp(0, most_curiosity)
  @confusion = max(@confusion + reaction.confusion, 0)

  // Nobody pays twice, so someone who has already paid tosses nothing.
  if @departure() == :satisfied and @given() == 0 { @paid = parting_gift }
}

// Someone gives 2p if they've just had their answer and left, and have never paid. Anyone else
// gives nothing.
pub spec fn gives_only_a_toss(before: Listener, after: Listener) -> Bool {
  has_paid = before.paid > 0 or before.paid_earlier > 0
  is_tossing = before.is_present() and after.departure() == :satisfied and not has_paid
  after.paid == before.paid + if is_tossing { 2 } else { 0 }
}

// An answer is worth more to someone who heard the clues that led to it.
table pence_for(clues_heard: Depth) -> Size {
  0 => 1
  1 => 3
  2 => 6
}

fn Listener.worth_of(self, thread: Thread) -> Int {
  if not @cares_about(thread) or not is_answered(@heard, thread) { return 0 }
  pence_for(depth_of(@heard, thread)) * if thread == @person.fancy { 2 } else { 1 }
}

// What they'd put in the hat if it came round now.
pub fn Listener.offer(self) -> Size {
  claim result <= @person.trade.purse
  claim if @paid > 0 or @paid_earlier > 0 or not @is_present() { result == 0 }

  // Nobody pays unless they've had the answer to a question that they heard.
  claim if result > 0 {
    any thread: Thread { @cares_about(thread) and is_answered(@heard, thread) }
  }

  // No other answer adds to the offer, and nor does a clue that they missed.
  claim if @paid == 0 and @paid_earlier == 0 and @is_present() {
    earned = Thread.all.sum(thread => price_in_guide(self, thread))
    result == max(0, min(earned - @confusion, @person.trade.purse))
  }

  if @given() > 0 or not @is_present() { return 0 }
  (Thread.all.sum(thread => @worth_of(thread)) - @confusion).clamp(0, @person.trade.purse)
}

// What the page's guide promises for one mystery. It shares nothing with `worth_of`, on purpose.
spec fn price_in_guide(listener: Listener, thread: Thread) -> Int {
  heard = listener.heard
  has_question = heard.has(:opening(thread)) or heard.has(:recap(thread))
  has_answer = any depth: Depth { heard.has(:answer(Answer { thread, depth })) }
  if not has_question or not has_answer { return 0 }

  has_first = heard.has(:clue(Clue { thread, index: 0 }))
  has_second = heard.has(:clue(Clue { thread, index: 1 }))
  plain = if has_first and has_second { 6 } else if has_first or has_second { 3 } else { 1 }
  if thread == listener.person.fancy { 2 * plain } else { plain }
}

// Returns what they gave. Someone who gives nothing hasn't paid, and may yet.
pub fn Listener.pay(edit self) -> Size {
  claim result == (old self).offer()
  claim self == Listener { ..old self, paid: old @paid + result }

  gift = @offer()
  @paid += gift
  gift
}
