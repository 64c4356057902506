// The two forms in which the browser stores a performance. Each has only the teller's steps, which
// the rules play again, so nothing that's read back can put a penny in the hat that wasn't given.
import json { Json }
import ./performance { Performance, Step, replay }
import ./rules/tale { Move }
import ./words/book { Book }

// This is a single evening, whose steps can only be some moves and then a bow.
pub data Bookmark { book: Book, seed: Int, moves: List<Move> = [], has_bowed: Bool = false }
pub Bookmark is Json

pub fn Bookmark.of(evening: Performance) -> Bookmark {
  Bookmark {
    book: evening.book,
    seed: evening.seed,
    moves: evening.steps.filter_map(step => if step is :play(move) { move } else { none }),
    has_bowed: evening.steps.has(:bow),
  }
}

pub fn Bookmark.resume(self) -> Performance? {
  claim never panics
  claim terminates

  var steps = @moves.map(move => Step.play(move))
  if @has_bowed { steps.push(:bow) }
  replay(@book, @seed, :single, steps)
}

// This is a serial.
pub data Diary { book: Book, seed: Int, steps: List<Step> = [] }
pub Diary is Json

pub fn Diary.of(serial: Performance) -> Diary {
  Diary { book: serial.book, seed: serial.seed, steps: serial.steps }
}

pub fn Diary.resume(self) -> Performance? {
  claim never panics
  claim terminates
  claim if result is some(resumed) { Diary.of(resumed) == self and resumed.format == :serial }

  replay(@book, @seed, :serial, @steps)
}

pub proof fn is_continued_as_it_was_left(serial: Performance) {
  claim if serial.format == :serial { Diary.of(serial).resume() == serial }
}
