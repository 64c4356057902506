// What a listener makes of their part of the tale. People like a story to add up, so a question
// whose answer they missed takes any answer whose question they missed.
import ./tale { Answer, Beat, Clue, Thread, is_answered, is_asked }

pub type Ending =
  | heard(Answer)
  | borrowed(Answer)  // This answer belongs to another mystery.
  | guessed(Clue)     // This clue does too.
  | missing

pub data Episode { question: Thread, clues: List<Clue>, ending: Ending }

// The strays are the pieces that they found no place for.
pub data Memory { episodes: List<Episode>, stray_clues: List<Clue>, stray_answers: List<Answer> }

pub fn remember(heard: [Beat]) -> Memory {
  // They take home nothing that they didn't hear.
  claim every episode in result.episodes { is_from(episode, heard) }
  claim every clue in result.stray_clues { heard.has(:clue(clue)) }
  claim every answer in result.stray_answers { heard.has(:answer(answer)) }

  // They take home every question that they heard, with the right answer if they heard that.
  claim result.episodes.map(episode => episode.question) == questions_in(heard)
  claim every episode in result.episodes {
    if is_answered(heard, episode.question) {
      episode.ending is :heard(answer) and answer.thread == episode.question
    }
  }

  clues = clues_in(heard)
  answers = answers_in(heard)
  var stray_clues = clues.filter(clue => not is_asked(heard, clue.thread))
  var stray_answers = answers.filter(answer => not is_asked(heard, answer.thread))
  var episodes = List<Episode>()
  for question in questions_in(heard) {
    invariant every episode in episodes { is_from(episode, heard) }
    invariant every clue in stray_clues { heard.has(:clue(clue)) }
    invariant every answer in stray_answers { heard.has(:answer(answer)) }

    ending = match answers.first_where(answer => answer.thread == question) {
      some(answer) => Ending.heard(answer)
      none => make_do(edit stray_answers, edit stray_clues)
    }

    episodes.push(Episode {
      question,
      clues: clues.filter(clue => clue.thread == question),
      ending,
    })
  }

  Memory { episodes, stray_clues, stray_answers }
}

spec fn is_from(episode: Episode, heard: [Beat]) -> Bool {
  is_asked(heard, episode.question)
    and episode.clues.all(clue => heard.has(:clue(clue)))
    and match episode.ending {
      :heard(answer) | :borrowed(answer) => heard.has(:answer(answer))
      :guessed(clue) => heard.has(:clue(clue))
      :missing => true
    }
}

fn make_do(edit stray_answers: List<Answer>, edit stray_clues: List<Clue>) -> Ending {
  if stray_answers.pop() is some(answer) { return :borrowed(answer) }
  if stray_clues.pop() is some(clue) { return :guessed(clue) }
  :missing
}

// Returns them in the order in which they were first heard.
fn questions_in(heard: [Beat]) -> List<Thread> {
  claim every thread: Thread { result.has(thread) == is_asked(heard, thread) }

  var questions = List<Thread>()
  for beat in heard {
    if beat is :opening(thread) | :recap(thread) and not questions.has(thread) {
      questions.push(thread)
    }
  }

  questions
}

fn clues_in(heard: [Beat]) -> List<Clue> {
  claim every clue in result { heard.has(:clue(clue)) }

  heard.filter_map(beat => if beat is :clue(clue) { clue } else { none })
}

fn answers_in(heard: [Beat]) -> List<Answer> {
  claim every answer: Answer { result.has(answer) == heard.has(:answer(answer)) }

  heard.filter_map(beat => if beat is :answer(answer) { answer } else { none })
}
