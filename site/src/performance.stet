// One tale, told to one crowd. This is all that a reload has to bring back.
import json { Json }
import ./rules/evening { Evening }
import ./rules/report { Report, comes_true }
import ./rules/tale { Move }
import ./words/book { Book }

pub type Performance {
  pub readonly book: Book,
  pub readonly seed: Int,
  pub readonly evening: Evening,
  pub readonly latest: Report = Report {},  // This is about the latest move, or the bow.
}

// Only the teller's choices are saved, and they're played again by the rules. So nothing that's
// read back can put a penny in the hat that wasn't given.
pub data Bookmark { book: Book, seed: Int, moves: List<Move> = [], has_bowed: Bool = false }
pub Bookmark is Json

pub fn Performance.new(book: Book, seed: Int) -> Performance {
  claim never panics
  claim terminates

  Performance { book, seed, evening: Evening(seed) }
}

// Returns false if the move can't be made.
pub fn Performance.play(edit self, move: Move) -> Bool {
  claim never panics
  claim terminates

  // What a button promises is what pressing it does, whoever stops after the beat.
  spec promise = report.forecast(old @evening, move)
  claim result == (promise is not none)
  claim if promise is some(promised) { comes_true(promised, old @evening.corner, @evening.corner) }

  before = copy @evening.corner
  if @evening.play(move) is none { return false }
  @latest = report.between(before, @evening.corner)
  true
}

// Returns false if the evening was already over.
pub fn Performance.bow(edit self) -> Bool {
  claim never panics
  claim terminates

  if @evening.corner.is_over { return false }
  before = copy @evening.corner
  @evening.bow()
  @latest = report.between(before, @evening.corner)
  true
}

pub fn Performance.bookmark(self) -> Bookmark {
  Bookmark {
    book: @book,
    seed: @seed,
    moves: @evening.corner.tale.beats.map(tale.move_behind),
    has_bowed: @evening.corner.is_over,
  }
}

// Returns none if the rules refuse one of its moves, as they may if it was saved by another version
// of the page.
pub fn Bookmark.resume(self) -> Performance? {
  claim never panics
  claim terminates

  var resumed = Performance(@book, @seed)
  for move in @moves {
    if not resumed.play(move) { return none }
  }

  if @has_bowed { _ = resumed.bow() }
  resumed
}
