// A slow, plain version of the rules, with its own numbers. Each mind is given only the beats that
// it hears. It must share no code with the rules that it checks.
import ../words/commentary
import ./evening { Evening }
import ./helpers { random_nights, random_telling }
import ./person { Person }
import ./report
import ./run { Run }
import ./tale { Beat, Move, Thread }

data Mind {
  person: Person,
  heard: List<Beat> = [],
  asked: Set<Thread> = Set(),
  answered: Set<Thread> = Set(),
  clues: List<Thread> = [],
  curiosity: Int = 5,
  confusion: Int = 0,
  paid: Int = 0,
  last_felt: Text = "",
  stops_after: Int = 0,
  beats_tonight: Int = 0,
}

fn Mind.is_here(self) -> Bool {
  @curiosity > 0 and @confusion < @person.trade.patience and @beats_tonight < @person.spare_time
}

fn Mind.waiting(self) -> Int { @asked.count(thread => not @answered.has(thread)) }

// Returns the page's words for why they went, or none if they haven't.
fn Mind.reason(self) -> Text? {
  if @is_here() { return none }
  if @confusion >= @person.trade.patience { return "left confused" }
  if @curiosity > 0 { return "ran out of time" }
  if @last_felt == "thrilled" and @waiting() == 0 { return "had their answer and left" }
  "lost interest"
}

// Returns the word that the page shows for their reaction.
fn Mind.hear(edit self, beat: Beat) -> Text {
  (word, curiosity, confusion, thread) = match beat {
    :opening(about) if @waiting() < 3 => ("hooked", 2, 0, some(about))
    :opening(about) => ("swamped", -1, 2, some(about))
    :clue(clue) if @asked.has(clue.thread) => ("intrigued", 1, 0, some(clue.thread))
    :clue(clue) => ("lost", 0, 1, some(clue.thread))
    :recap(about) if @asked.has(about) => ("bored", -2, 0, some(about))
    :recap(about) => ("caught up", 2, -2, some(about))
    :answer(answer) if @asked.has(answer.thread) => ("thrilled", -1, 0, some(answer.thread))
    :answer(answer) => ("baffled", 0, 2, some(answer.thread))
    :hat => ("restless", -2, 0, none)
  }

  @heard.push(beat)
  @beats_tonight += 1
  match beat {
    :opening(about) | :recap(about) => @asked.add(about)
    :clue(clue) => @clues.push(clue.thread)
    :answer(answer) => @answered.add(answer.thread)
    :hat => {}
  }

  @curiosity += curiosity
  if curiosity > 0 and thread == @person.fancy { @curiosity += 1 }
  if @waiting() == 0 { @curiosity -= 2 }
  @curiosity = @curiosity.clamp(0, 10)
  @confusion = max(0, @confusion + confusion)
  @last_felt = word
  if @reason() == "had their answer and left" and @paid == 0 { @paid = 2 }
  word
}

fn Mind.meet_hat(edit self) {
  if @paid > 0 or not @is_here() { return }
  var pence = -@confusion
  for thread in @answered {
    if not @asked.has(thread) { continue }
    price = [1, 3, 6][@clues.count(other => other == thread)]
    pence += if thread == @person.fancy { 2 * price } else { price }
  }

  @paid = pence.clamp(0, @person.trade.purse)
}

fn would_give(mind: Mind) -> Int {
  var asked = mind
  asked.meet_hat()
  asked.paid - mind.paid
}

fn is_ring(minds: [Mind]) -> Bool {
  minds.count(mind => mind.is_here() and mind.beats_tonight > 0) >= 6
}

// Makes a move on both. `due` has all of the night's people, of whom `minds` have stopped.
fn compare_move(edit evening: Evening, edit minds: List<Mind>, due: [Mind], told: Int, move: Move) {
  expect (evening.corner.beat_for(:pass_hat) is not none) == is_ring(minds)
  forecast = report.forecast(evening, move) else panic("that move is allowed")
  beat = evening.play(move) else panic("that move is allowed")

  were_here = minds.count(mind => mind.is_here())
  paid_before = minds.sum(mind => mind.paid)
  var words = List<Text>()
  for edit mind in minds {
    if beat == :hat { mind.meet_hat() }
    if mind.is_here() { words.push(mind.hear(beat)) }
  }

  expect forecast.tally().sum(((_, count)) => count) == words.size
  for (reaction, count) in forecast.tally() {
    expect count == words.count(word => word == reaction.label)
  }

  expect forecast.leavers.size == were_here - minds.count(mind => mind.is_here())
  given = minds.sum(mind => mind.paid) - paid_before
  expect forecast.takings() == given and forecast.tossed() == if beat == :hat { 0 } else { given }
  minds += due.filter(mind => mind.stops_after == told + 1)
  expect forecast.on_offer == if is_ring(minds) { some(minds.sum(would_give)) } else { none }
  expect_alike(evening, minds)
}

fn expect_alike(evening: Evening, minds: [Mind]) {
  expect evening.corner.crowd.size == minds.size
  for id, mind in minds {
    listener = evening.corner.crowd[id]
    expect listener.person == mind.person
    expect listener.heard == mind.heard and listener.is_present() == mind.is_here()
    expect (listener.curiosity, listener.confusion, listener.given())
      == (mind.curiosity, mind.confusion, mind.paid)
    expect listener.departure().map(why => Text(commentary.how_they_left(why))) == mind.reason()
  }
}

// Tells a night on both, up to its bow. Returns those who stopped, and what they gave tonight.
fn compare_night(take evening: Evening, due: [Mind], moves: [Move]) -> (List<Mind>, Int) {
  var minds = due.filter(mind => mind.stops_after == 0)
  expect_alike(evening, minds)
  for told, move in moves { compare_move(edit evening, edit minds, due, told, move) }
  if is_ring(minds) {
    for edit mind in minds { mind.meet_hat() }
  }

  evening.bow()
  expect_alike(evening, minds)
  paid_before = due.filter(mind => mind.stops_after <= moves.size).sum(mind => mind.paid)
  hat = minds.sum(mind => mind.paid) - paid_before
  expect evening.corner.hat == hat
  (minds, hat)
}

// Plays an evening on both, and returns its hat.
fn compare(seed: Int) -> Int {
  evening = Evening(seed)
  due = evening.callers.map(caller => Mind { person: caller.person, stops_after: caller.missed })
  compare_night(evening, due, random_telling(seed)).1
}

test "whole evenings go as a plain model says" (seed: Int) { _ = compare(seed) }

test "most of the evenings that are compared have money in the hat" {
  expect List.filled_by(40, seed => compare(seed)).count(hat => hat > 0) > 20
}

test "many of the evenings that are compared have a toss, and a leaver who had already paid" {
  var tosses = 0, paid_already = 0
  for seed in 0..100 {
    var evening = Evening(seed)
    for move in random_telling(seed) {
      before = copy evening.corner.crowd
      _ = evening.play(move)
      for id, listener in before {
        if not listener.is_present() { continue }
        if evening.corner.crowd[id].departure() != :satisfied { continue }
        if listener.paid == 0 { tosses += 1 } else { paid_already += 1 }
      }
    }
  }

  expect tosses >= 50 and paid_already >= 10
}

// Takes a serial night's strangers from the front of the line.
fn strangers(edit line: List<Person>, is_first_night: Bool) -> List<Mind> {
  groups: List<Int> = if is_first_night { [4, 2, 2, 2, 1, 1, 1, 1] } else { [2, 1, 1, 1, 1, 1, 1] }
  var minds = List<Mind>()
  for stops_after, count in groups {
    for _ in 0..count { minds.push(Mind { person: line.remove(0), stops_after }) }
  }

  minds
}

// Plays a serial on both, and returns how many regulars paid, and how many missed a night.
fn compare_serial(seed: Int) -> (Int, Int) {
  var run = Run(:serial, seed), line = Evening(seed).callers.map(caller => caller.person)
  var met = Map<Text, Mind>(), regulars = List<Mind>(), hats: List<Int> = [0, 0, 0]
  var late_payers = 0, absences = 0
  for night, moves in random_nights(seed) {
    if night > 0 { expect run.begin_next_night() }
    due = regulars + strangers(edit line, night == 0)
    (minds, hat) = compare_night(run.evening, due, moves)
    for move in moves { _ = run.play(move) }
    said_at_the_bow = run.returning().map(listener => listener.person)
    run.bow()
    hats[night] = hat
    late_payers += minds.count(mind => mind.paid > 0 and met.get(mind.person.name)?.paid == 0)
    for mind in minds { met[mind.person.name] = mind }

    answers = run.evening.corner.tale.beats.count(beat => beat is :answer(_))
    is_last = night == 2 or answers == 5
    not_yet_due = regulars.filter(mind => mind.stops_after > moves.size).map(mind => mind.person)
    absences += not_yet_due.size
    regulars = met.values()
      .filter(mind => {
        is_keen = mind.waiting() > 0 and (mind.is_here() or mind.reason() == "ran out of time")
        not is_last and (is_keen or not_yet_due.has(mind.person))
      })
      .map(mind => Mind { ..mind, curiosity: 5, confusion: 0, beats_tonight: 0 })

    expect run.is_finished() == is_last and run.hats() == hats
    expect said_at_the_bow == regulars.map(mind => mind.person)
    expect run.returning().map(listener => listener.person) == said_at_the_bow
    expect run.folk().size == if is_last { met.size } else { minds.size + not_yet_due.size }
    for listener in run.folk() {
      expect met.get(listener.person.name)?.heard == listener.heard
    }
  }

  expect run.is_finished() and run.leanest() == min(hats[0], min(hats[1], hats[2]))
  (late_payers, absences)
}

test "whole serials go as the plain model says" (seed: Int) { _ = compare_serial(seed) }

test "many of the serials that are compared have regulars who pay, and regulars who miss a night" {
  seen = List.filled_by(40, seed => compare_serial(seed))
  expect seen.count(serial => serial.0 > 0) >= 10 and seen.count(serial => serial.1 > 0) >= 10
}
