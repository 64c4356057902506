// One tale, told to one crowd. This is all that a reload has to bring back.
import json { Json }
import ./rules/corner { Format }
import ./rules/report { Report, comes_true }
import ./rules/run { Run }
import ./rules/tale { Move }
import ./words/book { Book }

pub type Performance {
  pub readonly book: Book,
  pub readonly seed: Int,
  pub readonly run: Run,
  pub readonly latest: Report = Report {},  // This is about the latest move, or the bow.
}

pub type Step = play(Move) | bow | next_night
pub Step is Json

// This is a single evening. Only the teller's choices are saved, and they're played again by the
// rules. So nothing that's read back can put a penny in the hat that wasn't given.
pub data Bookmark { book: Book, seed: Int, moves: List<Move> = [], has_bowed: Bool = false }
pub Bookmark is Json

pub fn Performance.new(book: Book, seed: Int, format: Format = :single) -> Performance {
  claim never panics
  claim terminates

  Performance { book, seed, run: Run(format, seed) }
}

// Returns false if the rules refuse the step.
pub fn Performance.go_on(edit self, step: Step) -> Bool {
  match step {
    :play(move) => @play(move)
    :bow => @bow()
    :next_night => @begin_next_night()
  }
}

// Returns false if the move can't be made.
pub fn Performance.play(edit self, move: Move) -> Bool {
  claim never panics
  claim terminates

  // What a button promises is what pressing it does, whoever stops after the beat.
  spec promise = report.forecast(old @run.evening, move)
  claim result == (promise is not none)
  claim if promise is some(promised) {
    comes_true(promised, old @run.evening.corner, @run.evening.corner)
  }

  before = copy @run.evening.corner
  if @run.play(move) is none { return false }
  @latest = report.between(before, @run.evening.corner)
  true
}

// Returns false if the evening was already over.
pub fn Performance.bow(edit self) -> Bool {
  claim never panics
  claim terminates

  if @run.evening.corner.is_over { return false }
  before = copy @run.evening.corner
  @run.bow()
  @latest = report.between(before, @run.evening.corner)
  true
}

fn Performance.begin_next_night(edit self) -> Bool {
  if not @run.begin_next_night() { return false }
  @latest = Report {}
  true
}

pub fn Performance.bookmark(self) -> Bookmark {
  Bookmark {
    book: @book,
    seed: @seed,
    moves: @run.evening.corner.tale.beats.map(tale.move_behind),
    has_bowed: @run.evening.corner.is_over,
  }
}

// Returns none if the rules refuse one of its moves, as they may if it was saved by another version
// of the page.
pub fn Bookmark.resume(self) -> Performance? {
  claim never panics
  claim terminates

  var resumed = Performance(@book, @seed)
  for move in @moves {
    if not resumed.play(move) { return none }
  }

  if @has_bowed { _ = resumed.bow() }
  resumed
}
