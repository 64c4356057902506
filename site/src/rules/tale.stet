// The shape of a tale: which mysteries have been opened, deepened and resolved, and in what order.
// The words are in ../words.
import json { Json }

// Every tale has one mystery of each kind.
pub table Thread | label: Str {
  love           | "Love"
  crime          | "Crime"
  ghost          | "Ghosts"
  beast          | "Beasts"
  gold           | "Treasure"
}

pub Thread is Json

pub const most_clues = 2

// How many of a mystery's clues have been told. Each depth has an answer of its own, which is how
// the tale branches.
pub type Depth = Int where 0 <= it <= most_clues

// A mystery's first clue has the index 0.
pub data Clue { thread: Thread, index: Int } where 0 <= index < most_clues
pub data Answer { thread: Thread, depth: Depth }

// A move is what the teller chooses, and a beat is what the street then hears.
pub type Move = open(Thread) | deepen(Thread) | recap(Thread) | resolve(Thread) | pass_hat
pub Move is Json

pub type Beat = opening(Thread) | clue(Clue) | recap(Thread) | answer(Answer) | hat

pub fn Beat.thread(self) -> Thread? {
  // Most of the other claims rest on this.
  claim (result is none) == (self == :hat)
  claim if self is :opening(thread) | :recap(thread) { result == thread }
  claim if self is :clue(clue) { result == clue.thread }
  claim if self is :answer(answer) { result == answer.thread }

  match self {
    :opening(thread) | :recap(thread) => thread
    :clue(clue) => clue.thread
    :answer(answer) => answer.thread
    :hat => none
  }
}

pub fn Beat.asks(self, thread: Thread) -> Bool {
  self == :opening(thread) or self == :recap(thread)
}

pub fn Beat.answers(self, thread: Thread) -> Bool {
  self is :answer(answer) and answer.thread == thread
}

// These work on any run of beats, so they serve for the whole tale and for one listener's part.

pub fn is_asked(beats: [Beat], thread: Thread) -> Bool {
  claim result == (beats.has(:opening(thread)) or beats.has(:recap(thread)))

  beats.any(beat => beat.asks(thread))
}

pub fn is_answered(beats: [Beat], thread: Thread) -> Bool {
  claim result == any depth: Depth { beats.has(:answer(Answer { thread, depth })) }

  beats.any(beat => beat.answers(thread))
}

pub fn is_pending(beats: [Beat], thread: Thread) -> Bool {
  is_asked(beats, thread) and not is_answered(beats, thread)
}

pub fn depth_of(beats: [Beat], thread: Thread) -> Depth {
  spec first = if beats.has(:clue(Clue { thread, index: 0 })) { 1 } else { 0 }
  spec second = if beats.has(:clue(Clue { thread, index: 1 })) { 1 } else { 0 }
  claim result == first + second

  [0, 1].count(index => beats.has(:clue(Clue { thread, index })))
}

pub type Tale { pub readonly beats: List<Beat> = [] }
  // Nothing is said of a mystery before it's opened, or after it's resolved.
  claim every at, beat in @beats {
    every thread: Thread {
      if beat.thread() == thread {
        @beats[..at].has(:opening(thread)) == (beat != :opening(thread))
          and not is_answered(@beats[..at], thread)
      }
    }
  }
  // A mystery's clues come in order, once each, and the number told chooses its answer.
  claim every at, beat in @beats {
    if beat is :clue(clue) { clue.index == clues_told(@beats[..at], clue.thread) }
  }
  claim every at, beat in @beats {
    if beat is :answer(answer) { answer.depth == clues_told(@beats[..at], answer.thread) }
  }
  claim every thread: Thread {
    told = clues_told(@beats, thread)
    told <= 2
      and @beats.has(:clue(Clue { thread, index: 0 })) == (told >= 1)
      and @beats.has(:clue(Clue { thread, index: 1 })) == (told >= 2)
  }

spec fn clues_told(beats: [Beat], thread: Thread) -> Int {
  beats.count(beat => beat is :clue(clue) and clue.thread == thread)
}

pub fn Tale.new() -> Tale {
  claim result.beats.is_empty()

  Tale {}
}

pub fn Tale.is_open(self, thread: Thread) -> Bool {
  @beats.has(:opening(thread)) and not is_answered(@beats, thread)
}

pub fn Tale.is_all_told(self) -> Bool {
  claim result == every thread: Thread { is_answered(@beats, thread) }

  Thread.all.all(thread => is_answered(@beats, thread))
}

// Returns the beat that this move would add, or none if the tale has no room for it.
pub fn Tale.beat_for(self, move: Move) -> Beat? {
  // A move is refused only when it would break one of the tale's rules.
  claim (result is not none) == match move {
    :open(thread) => not @beats.has(:opening(thread))
    :deepen(thread) => is_pending(@beats, thread) and clues_told(@beats, thread) < 2
    :recap(thread) | :resolve(thread) => is_pending(@beats, thread)
    :pass_hat => true
  }

  claim if result is some(beat) { move_behind(beat) == move }

  match move {
    :open(thread) if not @beats.any(beat => beat.thread() == thread) => :opening(thread)
    :deepen(thread) if @is_open(thread) and depth_of(@beats, thread) < most_clues =>
      :clue(Clue { thread, index: depth_of(@beats, thread) })
    :recap(thread) if @is_open(thread) => :recap(thread)
    :resolve(thread) if @is_open(thread) =>
      :answer(Answer { thread, depth: depth_of(@beats, thread) })
    :pass_hat => :hat
    else => none
  }
}

pub fn move_behind(beat: Beat) -> Move {
  match beat {
    :opening(thread) => :open(thread)
    :clue(clue) => :deepen(clue.thread)
    :recap(thread) => :recap(thread)
    :answer(answer) => :resolve(answer.thread)
    :hat => :pass_hat
  }
}

pub fn Tale.tell(edit self, move: Move) -> Beat? {
  claim result == (old self).beat_for(move)
  claim if result is some(beat) { @beats == old @beats + [beat] } else { @beats == old @beats }

  beat = try @beat_for(move)
  @beats.push(beat)
  beat
}
