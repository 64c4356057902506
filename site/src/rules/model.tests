// A slow, plain version of the rules, with its own numbers. Each mind is given only the beats that
// it hears. It must share no code with the rules that it checks.
import ../words/commentary
import ./evening { Evening }
import ./helpers { random_telling }
import ./person { Person }
import ./report
import ./tale { Beat, Thread }

data Mind {
  person: Person,
  heard: List<Beat> = [],
  asked: Set<Thread> = Set(),
  answered: Set<Thread> = Set(),
  clues: List<Thread> = [],
  curiosity: Int = 5,
  confusion: Int = 0,
  paid: Int = 0,
  last_felt: Text = "",
}

fn Mind.is_here(self) -> Bool {
  @curiosity > 0 and @confusion < @person.trade.patience and @heard.size < @person.spare_time
}

fn Mind.waiting(self) -> Int { @asked.count(thread => not @answered.has(thread)) }

// Returns the page's words for why they went, or none if they haven't.
fn Mind.reason(self) -> Text? {
  if @is_here() { return none }
  if @confusion >= @person.trade.patience { return "left confused" }
  if @curiosity > 0 { return "ran out of time" }
  if @last_felt == "thrilled" and @waiting() == 0 { return "had their answer and left" }
  "lost interest"
}

// Returns the word that the page shows for their reaction.
fn Mind.hear(edit self, beat: Beat) -> Text {
  (word, curiosity, confusion, thread) = match beat {
    :opening(about) if @waiting() < 3 => ("hooked", 2, 0, some(about))
    :opening(about) => ("swamped", -1, 2, some(about))
    :clue(clue) if @asked.has(clue.thread) => ("intrigued", 1, 0, some(clue.thread))
    :clue(clue) => ("lost", 0, 1, some(clue.thread))
    :recap(about) if @asked.has(about) => ("bored", -2, 0, some(about))
    :recap(about) => ("caught up", 2, -2, some(about))
    :answer(answer) if @asked.has(answer.thread) => ("thrilled", -1, 0, some(answer.thread))
    :answer(answer) => ("baffled", 0, 2, some(answer.thread))
    :hat => ("restless", -2, 0, none)
  }

  @heard.push(beat)
  match beat {
    :opening(about) | :recap(about) => @asked.add(about)
    :clue(clue) => @clues.push(clue.thread)
    :answer(answer) => @answered.add(answer.thread)
    :hat => {}
  }

  @curiosity += curiosity
  if curiosity > 0 and thread == @person.fancy { @curiosity += 1 }
  if @waiting() == 0 { @curiosity -= 2 }
  @curiosity = @curiosity.clamp(0, 10)
  @confusion = max(0, @confusion + confusion)
  @last_felt = word
  word
}

fn Mind.meet_hat(edit self) {
  if @paid > 0 or not @is_here() { return }
  var pence = -@confusion
  for thread in @answered {
    if not @asked.has(thread) { continue }
    price = [1, 3, 6][@clues.count(other => other == thread)]
    pence += if thread == @person.fancy { 2 * price } else { price }
  }

  @paid = pence.clamp(0, @person.trade.purse)
}

fn would_give(mind: Mind) -> Int {
  var asked = mind
  asked.meet_hat()
  asked.paid - mind.paid
}

fn is_ring(minds: [Mind]) -> Bool {
  minds.count(mind => mind.is_here() and not mind.heard.is_empty()) >= 6
}

// Plays an evening on both, and returns its hat.
fn compare(seed: Int) -> Int {
  var evening = Evening(seed), minds = List<Mind>()
  for move in random_telling(seed) {
    for listener in evening.corner.crowd[minds.size..] {
      minds.push(Mind { person: listener.person })
    }

    expect (evening.corner.beat_for(:pass_hat) is not none) == is_ring(minds)
    forecast = report.forecast(evening, move) else panic("that move is allowed")
    beat = evening.play(move) else panic("that move is allowed")

    were_here = minds.count(mind => mind.is_here())
    var words = List<Text>()
    for edit mind in minds {
      if beat == :hat { mind.meet_hat() }
      if mind.is_here() { words.push(mind.hear(beat)) }
    }

    expect forecast.tally().sum(((_, count)) => count) == words.size
    for (reaction, count) in forecast.tally() {
      expect count == words.count(word => word == reaction.label)
    }

    expect forecast.leavers.size == were_here - minds.count(mind => mind.is_here())
    expect forecast.on_offer == if is_ring(minds) { some(minds.sum(would_give)) } else { none }
    for id, mind in minds {
      listener = evening.corner.crowd[id]
      expect listener.heard == mind.heard and listener.is_present() == mind.is_here()
      expect (listener.curiosity, listener.confusion, listener.paid)
        == (mind.curiosity, mind.confusion, mind.paid)
      expect listener.departure().map(why => Text(commentary.how_they_left(why))) == mind.reason()
    }
  }

  if is_ring(minds) {
    for edit mind in minds { mind.meet_hat() }
  }

  evening.bow()
  for id, mind in minds { expect evening.corner.crowd[id].paid == mind.paid }
  expect evening.corner.hat == minds.sum(mind => mind.paid)
  evening.corner.hat
}

test "whole evenings go as a plain model says" (seed: Int) { _ = compare(seed) }

test "most of the evenings that are compared have money in the hat" {
  expect List.filled_by(40, seed => compare(seed)).count(hat => hat > 0) > 20
}
