// A performance over three nights, with all that's needed to continue it on another visit.
import json { Json }
import ./performance { Performance, Step }
import ./words/book { Book }

// As with a single evening, only the teller's choices are saved.
pub data Diary { book: Book, seed: Int, steps: List<Step> = [] }
pub Diary is Json

pub type Serial { pub readonly diary: Diary, pub readonly performance: Performance }

pub fn Serial.new(book: Book, seed: Int) -> Serial {
  Serial { diary: Diary { book, seed }, performance: Performance(book, seed, format: :serial) }
}

// Returns false if the rules refuse the step.
pub fn Serial.go_on(edit self, step: Step) -> Bool {
  if not @performance.go_on(step) { return false }
  @diary.steps.push(step)
  true
}

// Returns none if the rules refuse one of its steps.
pub fn Diary.resume(self) -> Serial? {
  claim never panics
  claim terminates

  var resumed = Serial(@book, @seed)
  for step in @steps {
    if not resumed.go_on(step) { return none }
  }

  resumed
}
