import ../rules/helpers { answer, clue }
import ./saltmarrow

fn said(beats: [Beat]) -> Text { line(saltmarrow.words, beats) }

test "the prologue comes before any beat, and an opening ends with its question" {
  expect said([]).starts_with("It was in Saltmarrow")
  expect said([:opening(:love)]).ends_with("for two. Why does the widow lay two places for supper?")
}

test "a recap asks the question again, in a new way each time" {
  question = "Why would a thief leave a receipt for a bell?"
  expect said([:opening(:crime), :recap(:crime)]) == "For those just joining us! {question}"
  expect said([:opening(:crime), :recap(:crime), :recap(:crime)])
    == "Come closer, you at the back, and I'll catch you up. {question}"
}

test "each clue and each depth has its own words" {
  expect said([clue(:love, 0)]).contains("soaking wet")
  expect said([clue(:love, 1)]).contains("barnacle")
  expect said([answer(:love, 0)]).contains("two suppers")
  expect said([answer(:love, 1)]).contains("a seal")
  expect said([answer(:love, 2)]).contains("a drowned man")
}

test "the farewell names what was left hanging" {
  hanging: List<Beat> = [:opening(:gold), :opening(:love), :opening(:ghost), answer(:love, 0)]
  expect farewell(saltmarrow.words, hanging)
    == "As for the lighthouse and the miser's chest, you must come back tomorrow. Good night!"
  expect farewell(saltmarrow.words, [:opening(:love), answer(:love, 0)]).starts_with("And that's")
  expect farewell(saltmarrow.words, []).starts_with("And nothing")
}

expect listed([]) == "" and listed(["a"]) == "a" and listed(["a", "b", "c"]) == "a, b and c"
