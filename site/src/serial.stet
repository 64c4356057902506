// A performance over three nights, with all that's needed to continue it on another visit.
import json { Json }
import ./performance { Performance, Step }
import ./words/book { Book }

// As with a single evening, only the teller's choices are saved.
pub data Diary { book: Book, seed: Int, steps: List<Step> = [] }
pub Diary is Json

pub type Serial { pub readonly diary: Diary, pub readonly performance: Performance }
  // Nothing has happened in it that its diary wouldn't bring back.
  claim identical(replayed(@diary.book, @diary.seed, @diary.steps), some(@performance))

spec fn replayed(book: Book, seed: Int, steps: [Step]) -> Performance? {
  step = steps.last() else return Performance(book, seed, format: :serial)
  after_step(try replayed(book, seed, steps[..steps.size - 1]), step)
}

fn after_step(take performance: Performance, step: Step) -> Performance? {
  if performance.go_on(step) { performance } else { none }
}

pub proof fn is_continued_as_it_was_left(serial: Serial) { claim serial.diary.resume() == serial }

pub fn Serial.new(book: Book, seed: Int) -> Serial {
  Serial { diary: Diary { book, seed }, performance: Performance(book, seed, format: :serial) }
}

// Returns false if the rules refuse the step.
pub fn Serial.go_on(edit self, step: Step) -> Bool {
  @performance = after_step(copy @performance, step) else return false
  @diary.steps.push(step)
  true
}

// Returns none if the rules refuse one of its steps.
pub fn Diary.resume(self) -> Serial? {
  claim never panics
  claim terminates
  claim identical(result?.performance, replayed(@book, @seed, @steps))
  claim if result is some(resumed) { resumed.diary == self }

  var resumed = Serial(@book, @seed)
  for at, step in @steps {
    invariant resumed.diary == Diary { ..self, steps: @steps[..at] }

    if not resumed.go_on(step) {
      proof refusal_is_final(@book, @seed, @steps, at + 1)
      return none
    }
  }

  resumed
}

proof fn refusal_is_final(book: Book, seed: Int, steps: [Step], refused: Size) {
  require refused <= steps.size and replayed(book, seed, steps[..refused]) is none
  claim replayed(book, seed, steps) is none

  if refused < steps.size {
    refusal_is_final(book, seed, steps[..steps.size - 1], refused)
  }
}
