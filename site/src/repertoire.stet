// What's kept from one evening to the next.
import json { Json }
import ./rules/run { Run }
import ./rules/tale { Thread, most_clues }
import ./words/book { Book }

pub const answers_in_a_tale = Thread.all.size * (most_clues + 1)

// `found` names each answer that has been told, as in "palace/gold/2".
pub data Repertoire { best_hat: Int = 0, best_leanest: Int = 0, found: List<Text> = [] }
pub Repertoire is Json

// This is for each bow. A serial's leanest night is 0p for as long as any night is untold.
pub fn Repertoire.add(edit self, told: Book, run: Run) {
  spec is_serial = run.evening.corner.format == :serial
  claim @best_hat
    == if is_serial { old @best_hat } else { max(old @best_hat, run.evening.corner.hat) }
  claim @best_leanest
    == if is_serial { max(old @best_leanest, run.leanest()) } else { old @best_leanest }
  claim every name in old @found { @found.has(name) }

  corner = run.evening.corner
  match corner.format {
    :single => @best_hat = max(@best_hat, corner.hat)
    :serial => @best_leanest = max(@best_leanest, run.leanest())
  }

  for beat in corner.tale.beats {
    :answer(answer) = beat else continue
    name = "{told.name}/{answer.thread.name}/{answer.depth}"
    if not @found.has(name) { @found.push(name) }
  }
}

pub fn Repertoire.found_in(self, told: Book) -> Int {
  @found.count(name => name.starts_with("{told.name}/"))
}

// This is the tale that a visit begins with.
pub fn Repertoire.least_told(self) -> Book {
  Book.all.min_by(told => @found_in(told)) else panic("there's always a tale")
}
