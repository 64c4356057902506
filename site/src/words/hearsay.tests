import ../rules/evening { Evening }
import ../rules/helpers {
  after_bowing, answer, clue, having_heard, random_nights, random_telling, serial_after, someone,
}
import ../rules/person { Person }
import ../rules/run { Run }
import ../rules/tale { Beat, Move }
import ./book { Book }
import ./narration
import ./palace
import ./saltmarrow

fn story(heard: [Beat], trade: Trade = :sailor) -> List<Text> {
  retell(saltmarrow.words, having_heard(heard, trade: trade)).map(passage => passage.text)
}

test "someone who heard it all tells it all, in their own voice" {
  expect story([:opening(:beast), clue(:beast, 0), clue(:beast, 1), answer(:beast, 2)]) == [
    "Every word of this is true, and I was nearly there.",
    "Why are the crabs lining up at the town hall? Well, consider some very small slips of paper "
      + "and a mayor who never walked forwards. It's because the mayor is four hundred crabs in a "
      + "long coat. The rest had come to relieve the day shift. He was re-elected.",
    "And that was the end.",
  ]
}

test "a latecomer fits the answer that they heard to the question that they heard" {
  expect story([:opening(:crime), answer(:love, 1)])[1]
    == "Why would a thief leave a receipt for a bell? "
      + "As far as I could tell, it's because a seal has come courting."
}

test "a question with no answer gets a guess, or a sleepless night" {
  expect story([clue(:ghost, 1), :recap(:gold)])[1].ends_with("I blame a pair of red boots.")
  expect story([:recap(:gold)])[1].ends_with("I never found out, and I shan't sleep.")
}

test "pieces with no question are still passed on" {
  expect story([clue(:love, 0), answer(:love, 1)], trade: :banker)[1..] == [
    "It had a soaking wet chair in it, for some reason.",
    "It turns out that a seal has come courting. I hadn't asked.",
    "By then my head hurt, so I came away.",
  ]
}

test "someone who heard only a clue knows nothing from its mystery's opening" {
  (heard, detail) = each((clue(:love, 0), "turnips"), (clue(:ghost, 0), "three"))
  spoken = narration.line(palace.words, [heard])
  retold = retell(palace.words, having_heard([heard]))[1].text
  expect spoken.contains(detail) or not retold.contains(detail)
}

test "someone who heard no story says so" {
  expect story([])[1].starts_with("Somebody on a crate")
  expect story([:hat])[1].starts_with("It was about a hat")
}

fn expect_just_what_was_heard(script: Script, listener: Listener) {
  passages = retell(script, listener)
  text = passages.map(passage => passage.text).join(" ")
  for thread in Thread.all {
    mystery = script.mystery(thread)
    was_asked = listener.heard.has(:opening(thread)) or listener.heard.has(:recap(thread))
    expect text.contains(mystery.question) == was_asked

    // This is empty if they missed the question.
    own = passages.filter(passage => passage.thread == thread).map(passage => passage.text).join("")
    expect own.starts_with(mystery.question) == was_asked
    for index, hint in mystery.hints {
      was_heard = listener.heard.has(clue(thread, index))
      expect text.contains(hint.scrap) == was_heard
      expect own.contains(hint.scrap) == (was_asked and was_heard)
    }

    for depth, truth in mystery.truths {
      was_heard = listener.heard.has(answer(thread, depth))
      expect text.contains(truth.gist) == was_heard
      expect own.contains("It's because {truth.gist}.") == (was_asked and was_heard)
      expect text.contains(truth.flourish) == (was_asked and was_heard)
    }
  }
}

test "a story has the words of just those beats that its listener heard" (
  book: Book,
  seed: Int,
  moves: List<Move>,
) {
  var evening = Evening(seed)
  for move in [Move.open(:love), :open(:gold)] + moves { _ = evening.play(move) }
  for listener in evening.corner.crowd { expect_just_what_was_heard(book.script(), listener) }
}

test "so does every story of a whole evening, in each tale" {
  script = each(Book.all).script()
  for seed in 0..10 {
    var evening = Evening(seed)
    for move in random_telling(seed) { _ = evening.play(move) }
    for listener in evening.corner.crowd { expect_just_what_was_heard(script, listener) }
  }
}

test "so does the story of each piece of each tale, alone or after any question" {
  script = each(Book.all).script()
  for thread in Thread.all {
    for piece in [
      clue(thread, 0),
      clue(thread, 1),
      answer(thread, 0),
      answer(thread, 1),
      answer(thread, 2),
    ] {
      expect_just_what_was_heard(script, having_heard([piece]))
      for asked in Thread.all {
        expect_just_what_was_heard(script, having_heard([:recap(asked), piece]))
      }
    }
  }
}

test "no voice or parting words bring in a piece of any tale" {
  script = each(Book.all).script()
  for trade in Trade.all {
    var called_away = Listener(Person { ..someone(trade), spare_time: 1 }, 0)
    called_away.hear(:opening(:love))
    expect called_away.departure() == :out_of_time
    expect_just_what_was_heard(script, called_away)
    expect_just_what_was_heard(script, having_heard([], trade: trade))
    expect_just_what_was_heard(script, having_heard([:hat, :hat], trade: trade))
  }
}

// This goes by the story's own last words, as its reader would.
fn expect_each_story_to_agree_with_itself(script: Script, run: Run) {
  for listener in run.folk() {
    passages = retell(script, listener, outlook: run.outlook_for(listener))
    last_words = passages[passages.size - 1].text
    unanswered = if last_words.contains("didn't much mind") {
      "I never found out."
    } else if last_words.contains("going back tomorrow") {
      "I haven't found out yet, and I shan't sleep."
    } else {
      "I never found out, and I shan't sleep."
    }

    for passage in passages {
      if passage.text.contains("found out") or passage.text.contains("sleep") {
        expect passage.text.ends_with(unanswered) and not last_words.contains("all I'd wanted")
      }
    }
  }
}

test "how someone takes an unanswered question agrees with how their story ends" (
  book: Book,
  seed: Int,
) {
  var evening = Run(:single, seed)
  for move in random_telling(seed) { _ = evening.play(move) }
  expect_each_story_to_agree_with_itself(book.script(), after_bowing(evening))

  nights = random_nights(seed)
  for told in 1..=nights.size {
    run = after_bowing(serial_after(nights[..told], seed: seed))
    expect_each_story_to_agree_with_itself(book.script(), run)
  }
}
