import ../rules/helpers { after_bowing, answer, clue, evening_after, serial_after }
import ../rules/tale { Move }
import ./saltmarrow

fn said(beats: [Beat]) -> Text { line(saltmarrow.words, beats) }

test "the prologue comes before any beat, and an opening ends with its question" {
  expect said([]).starts_with("It was in Saltmarrow")
  expect said([:opening(:love)]).ends_with("for two. Why does the widow lay two places for supper?")
}

test "a recap asks the question again, in a new way each time" {
  question = "Why would a thief leave a receipt for a bell?"
  expect said([:opening(:crime), :recap(:crime)]) == "For those just joining us! {question}"
  expect said([:opening(:crime), :recap(:crime), :recap(:crime)])
    == "Come closer, you at the back, and I'll catch you up. {question}"
}

test "each clue and each depth has its own words" {
  expect said([clue(:love, 0)]).contains("soaking wet")
  expect said([clue(:love, 1)]).contains("barnacle")
  expect said([answer(:love, 0)]).contains("two suppers")
  expect said([answer(:love, 1)]).contains("a seal")
  expect said([answer(:love, 2)]).contains("a drowned man")
}

fn goodbye(run: Run) -> Text { latest(saltmarrow.words, after_bowing(run)) }

const two_hanging: List<Move> = [:open(:gold), :open(:love), :open(:ghost), :resolve(:love)]
const one_resolved: List<Move> = [:open(:love), :resolve(:love)]

test "the farewell names what was left hanging" {
  as_for = "As for the lighthouse and the miser's chest, you must"
  for run in [evening_after(two_hanging), serial_after([two_hanging])] {
    expect goodbye(run) == "{as_for} come back tomorrow. Good night!"
  }

  expect goodbye(serial_after([two_hanging, [], []]))
    == "{as_for} make up your own minds. Good night!"
}

test "with nothing hanging, it says whether there's more to come, or anything was told" {
  expect goodbye(serial_after([one_resolved])).starts_with("There's more")
  expect goodbye(serial_after([one_resolved, [], []])).starts_with("And that's")
  expect goodbye(evening_after(one_resolved)).starts_with("And that's")
  expect goodbye(evening_after([])).starts_with("And nothing")
}

expect listed([]) == "" and listed(["a"]) == "a" and listed(["a", "b", "c"]) == "a, b and c"
