import ../rules/helpers { clue, having_heard }
import ../rules/tale { Beat }

test "a bubble shows the questions heard, any confusion, and the last two beats of spare time" {
  heard: List<Beat> = [:opening(:gold), clue(:love, 0)]
  expect thoughts_of(having_heard(heard, trade: :banker)) == [:question(:gold), :confusion]
  expect thoughts_of(having_heard(heard + [Beat.recap(:love)], trade: :banker))
    == [:question(:love), :question(:gold), :hourglass]
}
