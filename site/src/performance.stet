// One tale, told to one crowd, as a single evening or as a serial.
import json { Json }
import ./rules/corner { Format }
import ./rules/report { Report, comes_true }
import ./rules/run { Run }
import ./rules/tale { Move }
import ./words/book { Book }

// These are all the choices that the teller has.
pub type Step = play(Move) | bow | next_night
pub Step is Json

pub type Performance {
  pub readonly book: Book,
  pub readonly seed: Int,
  pub readonly format: Format,
  pub readonly steps: List<Step> = [],
  pub readonly run: Run,
  pub readonly latest: Report = Report {},  // This is about the latest move, or the bow.
}
  // Nothing has happened in it that its steps wouldn't bring back.
  claim identical(replayed(@format, @seed, @steps), some((@run, @latest)))

spec fn replayed(format: Format, seed: Int, steps: [Step]) -> (Run, Report)? {
  step = steps.last() else return (Run(format, seed), Report {})
  (run, _) = try replayed(format, seed, steps[..steps.size - 1])
  after_step(run, step)
}

// This is for `replayed`, since a spec function can't call one that edits its argument.
fn after_step(take run: Run, step: Step) -> (Run, Report)? {
  latest = try take_step(edit run, step)
  (run, latest)
}

pub fn Performance.new(book: Book, seed: Int, format: Format = :single) -> Performance {
  claim never panics
  claim terminates

  Performance { book, seed, format, run: Run(format, seed) }
}

// Returns false if the rules refuse the step.
pub fn Performance.go_on(edit self, step: Step) -> Bool {
  claim never panics
  claim terminates

  // What a button promises is what pressing it does, whoever stops after the beat.
  claim if step is :play(move) {
    match report.forecast(old @run.evening, move) {
      some(promised) =>
        result and comes_true(promised, old @run.evening.corner, @run.evening.corner)
      none => not result
    }
  }

  @latest = take_step(edit @run, step) else return false
  @steps.push(step)
  true
}

// Returns what the step did to the crowd, or none if the rules refuse it.
fn take_step(edit run: Run, step: Step) -> Report? {
  before = copy run.evening.corner
  match step {
    :play(move) => _ = try run.play(move)
    :bow => if before.is_over { return none } else { run.bow() }
    :next_night => return if run.begin_next_night() { Report {} } else { none }
  }

  report.between(before, run.evening.corner)
}

// Returns none if the rules refuse one of the steps, as they may if those were saved by another
// version of the page.
pub fn replay(book: Book, seed: Int, format: Format, steps: [Step]) -> Performance? {
  claim never panics
  claim terminates
  claim (result is none) == (replayed(format, seed, steps) is none)
  claim if result is some(told) {
    told.book == book and told.seed == seed and told.format == format and told.steps == steps
  }

  var told = Performance(book, seed, format: format)
  for at, step in steps {
    invariant told.book == book and told.seed == seed and told.format == format
    invariant told.steps == steps[..at]

    if not told.go_on(step) {
      proof refusal_is_final(format, seed, steps, at + 1)
      return none
    }
  }

  told
}

proof fn refusal_is_final(format: Format, seed: Int, steps: [Step], refused: Size) {
  require refused <= steps.size and replayed(format, seed, steps[..refused]) is none
  claim replayed(format, seed, steps) is none

  if refused < steps.size {
    refusal_is_final(format, seed, steps[..steps.size - 1], refused)
  }
}

pub proof fn is_replayed_as_it_was_left(told: Performance) {
  claim replay(told.book, told.seed, told.format, told.steps) == told
}
