import ./helpers { answer, clue, having_heard, satisfied_but_puzzled }

test "an answer thrills those who heard its question raised or recapped, and baffles the rest" {
  reveal_love = answer(:love, 1)
  expect having_heard([:opening(:love)]).reaction_to(reveal_love) == :thrilled
  expect having_heard([:recap(:love)]).reaction_to(reveal_love) == :thrilled
  expect having_heard([:opening(:crime), clue(:love, 0)]).reaction_to(reveal_love) == :baffled
}

test "a listener waits for each question that they heard, until it's answered" {
  listener = having_heard([:opening(:gold), clue(:love, 0), :recap(:crime), :opening(:beast)])
  expect listener.waiting_for() == [:crime, :beast, :gold]
  expect listener.reaction_to(:opening(:ghost)) == :swamped
  expect having_heard(listener.heard + [answer(:beast, 0)]).waiting_for() == [:crime, :gold]
}

test "a question that has had its answer no longer counts toward swamping them" {
  three: List<Beat> = [:opening(:love), :opening(:crime), :opening(:gold)]
  expect having_heard(three[..2]).reaction_to(:opening(:ghost)) == :hooked
  expect having_heard(three).reaction_to(:opening(:ghost)) == :swamped
  expect having_heard(three + [answer(:love, 0)]).reaction_to(:opening(:ghost)) == :hooked
}

test "a recap clears up confusion, and bores those who didn't need it" {
  lost = having_heard([clue(:love, 0)])
  expect (lost.curiosity, lost.confusion) == (3, 1)
  caught_up = having_heard([clue(:love, 0), :recap(:love)])
  expect (caught_up.curiosity, caught_up.confusion) == (5, 0)
  expect having_heard([:opening(:love)]).curiosity == 7
  expect having_heard([:opening(:love), :recap(:love)]).curiosity == 5
}

test "a mystery of their favorite kind hooks them harder" {
  expect having_heard([:opening(:gold)]).curiosity == 8
}

test "each of the three reasons sends someone home" {
  muddle: List<Beat> = [:opening(:gold), clue(:love, 0), answer(:love, 1)]
  expect having_heard(muddle, trade: :banker).departure() == :confused
  expect having_heard(muddle, trade: :poet).departure() is none
  sated: List<Beat> = [:opening(:love), answer(:love, 0)]
  expect having_heard(sated).departure() is none
  expect having_heard(sated + [Beat.hat]).departure() == :incurious

  gripping: List<Beat> = [:opening(:love), clue(:love, 0), clue(:love, 1), :opening(:gold)]
  expect having_heard(gripping, trade: :banker).departure() is none
  expect having_heard(gripping + [clue(:gold, 0)], trade: :banker).departure() == :out_of_time
}

test "only a last thrill that leaves nothing to wait for makes a leaver satisfied" {
  expect satisfied_but_puzzled().confusion == 1
  expect satisfied_but_puzzled().departure() == :satisfied

  // This answer takes the last of their curiosity, but the other question is still hanging.
  two: List<Beat> = [:opening(:love), :opening(:crime)] + List.filled(4, Beat.hat)
  expect having_heard(two + [answer(:love, 0)]).departure() == :incurious
  expect having_heard([:hat, answer(:love, 0)]).departure() == :incurious

  // An answer that leaves them some curiosity doesn't hide that their time was up.
  told: List<Beat> = [:opening(:love), clue(:love, 0), clue(:love, 1), :recap(:love)]
  expect having_heard(told + [answer(:love, 2)], trade: :banker).departure() == :out_of_time
}

test "an answer is worth 1p, 3p or 6p, by the clues that this listener heard" {
  expect having_heard([:recap(:love), answer(:love, 2)]).offer() == 1
  expect having_heard([clue(:love, 1), :recap(:love), answer(:love, 2)]).offer() == 3
  expect having_heard([:opening(:love), clue(:love, 0), clue(:love, 1), answer(:love, 2)]).offer()
    == 6
}

test "a favorite doubles the offer, confusion lowers it, and the purse limits it" {
  treasure: List<Beat> = [:opening(:gold), clue(:gold, 0), clue(:gold, 1), answer(:gold, 2)]
  expect having_heard(treasure).offer() == 12
  expect having_heard(treasure + [answer(:love, 0)]).offer() == 10
  expect having_heard(treasure, trade: :child).offer() == 3
}

test "an answer whose question they missed adds nothing, even once another has earned something" {
  earned: List<Beat> = [:opening(:love), clue(:love, 0), clue(:love, 1), answer(:love, 2)]

  // The recap undoes the confusion that the stray answer caused.
  listener = having_heard(earned + [answer(:gold, 0), :recap(:crime)])
  expect listener.confusion == 0 and listener.offer() == 6
}

test "someone who has paid gives no more, but someone who gave nothing may" {
  var listener = having_heard([:opening(:love), :opening(:gold)])
  expect listener.pay() == 0
  listener.hear(answer(:love, 0))
  expect listener.pay() == 1
  listener.hear(answer(:gold, 0))
  expect listener.pay() == 0 and listener.paid == 1
}

test "someone who had their answer tosses 2p once, whatever their clues, fancy or confusion" {
  treasure: List<Beat> = [:opening(:gold), clue(:gold, 0), clue(:gold, 1)]
  var listener = each(
    satisfied_but_puzzled(),
    having_heard(treasure + List.filled(4, Beat.recap(:gold)) + [answer(:gold, 2)], trade: :child),
  )

  expect listener.departure() == :satisfied and listener.given() == 2
  listener.hear(answer(:love, 0))
  expect listener.pay() == 0 and listener.given() == 2
}

test "nobody else tosses anything, even on a beat that thrills them" {
  two: List<Beat> = [:opening(:love), :opening(:crime)] + List.filled(4, Beat.hat)
  told: List<Beat> = [:opening(:love), clue(:love, 0), clue(:love, 1), :recap(:love)]
  muddle: List<Beat> = [:opening(:gold), clue(:love, 0), answer(:love, 1)]
  listener = each(
    having_heard([:opening(:love), answer(:love, 0)]),
    having_heard(two + [answer(:love, 0)]),
    having_heard(told + [answer(:love, 2)], trade: :banker),
    having_heard(muddle, trade: :banker),
  )

  expect listener.given() == 0
}

test "someone would come back if they're waiting, and either ran out of time or are still here" {
  gripping: List<Beat> = [:opening(:love), clue(:love, 0), clue(:love, 1), :opening(:gold)]
  expect having_heard(gripping).would_come_back()
  expect having_heard(gripping + [clue(:gold, 0)], trade: :banker).would_come_back()

  // These are waiting for nothing, too confused, and no longer curious.
  expect not having_heard([:opening(:love), answer(:love, 0)]).would_come_back()
  muddle: List<Beat> = [:opening(:gold), clue(:love, 0), answer(:love, 1)]
  expect not having_heard(muddle, trade: :banker).would_come_back()
  tedium = [Beat.opening(:love)] + List.filled(4, Beat.hat)
  expect not having_heard(tedium).would_come_back()

  // A banker's time runs out on that same beat, but they're said to have lost interest.
  expect not having_heard(tedium, trade: :banker).would_come_back()
}

test "a regular remembers what they heard, and starts afresh in all else" {
  heard: List<Beat> = [
    :opening(:love), :opening(:crime), clue(:love, 0), clue(:beast, 0), answer(:love, 1),
  ]

  last_night = having_heard(heard, trade: :banker)
  expect last_night.departure() == :out_of_time and last_night.confusion == 1
  var regular = last_night.as_regular()
  expect (regular.curiosity, regular.confusion, regular.time_left()) == (5, 0, 5)
  expect regular.reaction_to(:recap(:crime)) == :bored and regular.offer() == 3
  regular.hear(answer(:crime, 0))
  expect regular.stayed() == 1 and regular.offer() == 4
}

test "a regular who paid on an earlier night offers nothing, however many nights later" {
  var listener = having_heard([:opening(:love), :opening(:gold), answer(:love, 0)])
  expect listener.pay() == 1
  var regular = listener.as_regular().as_regular()
  regular.hear(answer(:gold, 0))
  expect regular.pay() == 0 and regular.paid == 0 and regular.given() == 1
}
