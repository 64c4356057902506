import ./corner { Corner }
import ./listener { Listener }
import ./person { Person, Trade }
import ./tale { Answer, Beat, Clue, Depth, Thread }

pub fn clue(thread: Thread, index: Int) -> Beat { :clue(Clue { thread, index }) }

pub fn answer(thread: Thread, depth: Depth) -> Beat { :answer(Answer { thread, depth }) }

// Everyone in these tests likes treasure best, so any other mystery is worth its plain price.
pub fn someone(trade: Trade = :sailor) -> Person {
  Person { name: "Ada", trade, fancy: :gold, spare_time: trade.spare_time }
}

// No two people at a corner may share a name.
pub fn add_someone(edit corner: Corner, trade: Trade = :sailor) {
  corner.welcome(Person { ..someone(trade), name: "Ada {corner.crowd.size}" })
}

pub fn having_heard(beats: [Beat], trade: Trade = :sailor) -> Listener {
  var listener = Listener(someone(trade), 0)
  for beat in beats { listener.hear(beat) }
  listener
}
