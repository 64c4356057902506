// What a listener makes of their part of the tale. People like a story to add up, so a question
// whose answer they missed takes any answer whose question they missed.
import ./tale { Answer, Beat, Clue, Thread, is_answered, is_asked }

pub type Ending =
  | heard(Answer)
  | borrowed(Answer)  // This answer belongs to another mystery.
  | guessed(Clue)     // This clue does too.
  | missing

pub data Episode { question: Thread, clues: List<Clue>, ending: Ending }

// The strays are the pieces that they found no place for.
pub data Memory { episodes: List<Episode>, stray_clues: List<Clue>, stray_answers: List<Answer> }

pub fn remember(heard: [Beat]) -> Memory {
  claim never panics
  claim terminates

  // They take home nothing that they didn't hear.
  claim every episode in result.episodes { is_from(episode, heard) }
  claim every clue in result.stray_clues { is_stray(:clue(clue), heard) }
  claim every answer in result.stray_answers { is_stray(:answer(answer), heard) }

  // They take home every question that they heard, with the right answer if they heard that.
  claim result.episodes.map(episode => episode.question) == questions_in(heard)
  claim every episode in result.episodes {
    is_answered(heard, episode.question)
      == (episode.ending is :heard(answer) and answer.thread == episode.question)
  }

  // Nor does a clue or an answer drop out because they missed its question.
  claim every clue: Clue {
    if is_stray(:clue(clue), heard) {
      result.stray_clues.has(clue)
        or result.episodes.any(episode => episode.ending == :guessed(clue))
    }
  }

  claim every answer: Answer {
    if is_stray(:answer(answer), heard) {
      result.stray_answers.has(answer)
        or result.episodes.any(episode => episode.ending == :borrowed(answer))
    }
  }

  clues = clues_in(heard)
  answers = answers_in(heard)
  var stray_clues = clues.filter(clue => not is_asked(heard, clue.thread))
  var stray_answers = answers.filter(answer => not is_asked(heard, answer.thread))
  var episodes = List<Episode>()
  for question in questions_in(heard) {
    // Each piece was heard, and is either in its place or still a stray.
    invariant every episode in episodes { is_from(episode, heard) }
    invariant every clue in stray_clues { is_stray(:clue(clue), heard) }
    invariant every answer in stray_answers { is_stray(:answer(answer), heard) }

    ending = match answers.first_where(answer => answer.thread == question) {
      some(answer) => Ending.heard(answer)
      none => make_do(edit stray_answers, edit stray_clues)
    }

    episodes.push(Episode {
      question,
      clues: clues.filter(clue => clue.thread == question),
      ending,
    })
  }

  Memory { episodes, stray_clues, stray_answers }
}

// A question has just those of its own clues that were heard. Only its own answer is marked as
// heard, and only a stray can stand in for that.
spec fn is_from(episode: Episode, heard: [Beat]) -> Bool {
  is_asked(heard, episode.question)
    and (every clue: Clue {
      episode.clues.has(clue) == (clue.thread == episode.question and heard.has(:clue(clue)))
    })
    and match episode.ending {
      :heard(answer) => heard.has(:answer(answer)) and answer.thread == episode.question
      :borrowed(answer) => is_stray(:answer(answer), heard)
      :guessed(clue) => is_stray(:clue(clue), heard)
      :missing => true
    }
}

// They heard this beat, but never its question.
spec fn is_stray(beat: Beat, heard: [Beat]) -> Bool {
  heard.has(beat) and beat.thread() is some(thread) and not is_asked(heard, thread)
}

fn make_do(edit stray_answers: List<Answer>, edit stray_clues: List<Clue>) -> Ending {
  if stray_answers.pop() is some(answer) { return :borrowed(answer) }
  if stray_clues.pop() is some(clue) { return :guessed(clue) }
  :missing
}

// Returns them in the order in which they were first heard.
fn questions_in(heard: [Beat]) -> List<Thread> {
  claim every thread: Thread { result.has(thread) == is_asked(heard, thread) }
  claim result.all_distinct(thread => thread)

  var questions = List<Thread>()
  for beat in heard {
    if beat is :opening(thread) | :recap(thread) and not questions.has(thread) {
      questions.push(thread)
    }
  }

  questions
}

fn clues_in(heard: [Beat]) -> List<Clue> {
  claim every clue: Clue { result.has(clue) == heard.has(:clue(clue)) }

  heard.filter_map(beat => if beat is :clue(clue) { clue } else { none })
}

fn answers_in(heard: [Beat]) -> List<Answer> {
  claim every answer: Answer { result.has(answer) == heard.has(:answer(answer)) }

  heard.filter_map(beat => if beat is :answer(answer) { answer } else { none })
}
