// The few notes that go with each beat. Every mystery has its own key, a question rises, and an
// answer comes home.
import ./rules/report { Report }
import ./rules/tale { Beat, Thread }

// The pitch is in semitones above middle C, and the start is in seconds from now.
pub data Note { pitch: Int, start: F64 }

const coin_pitch = 36

table key_of(thread: Thread) -> Int {
  :love  => 4
  :crime => -3
  :ghost => 7
  :beast => -5
  :gold  => 2
}

table phrase_for(beat: Beat) -> List<Int> {
  :opening(_) => [0, 7, 14]
  :clue(_)    => [7, 10]
  :recap(_)   => [0, 7]
  :answer(_)  => [14, 7, 4, 0, 12]
  :hat        => []
}

pub fn notes_for(report: Report) -> List<Note> {
  var notes = List<Note>()
  if report.beat is some(beat) and beat.thread() is some(thread) {
    for i, step in phrase_for(beat) {
      notes.push(Note { pitch: key_of(thread) + step, start: 0.11 * F64(i) })
    }
  }

  // Each gift clinks as it lands.
  for i, gift in report.gifts {
    start = 0.7 + 0.7 * F64(i) / F64(report.gifts.size)
    notes.push(Note { pitch: coin_pitch + gift.pence % 7, start })
  }

  notes
}

expect notes_for(Report {}).is_empty()
expect notes_for(Report { beat: :opening(:love) }).map(note => note.pitch) == [4, 11, 18]
