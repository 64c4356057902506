// The words from which a tale is composed. Every question asks why, and every gist can follow
// "because", so that a muddled listener can fit any answer to any question.
import ../rules/tale { Answer, Clue, Thread }

// The scrap is all that's remembered of a clue, as in "there was a wet chair".
pub data Hint { told: Text, scrap: Text }
pub data Truth { gist: Text, flourish: Text }

// Each truth agrees with the hints before it: the first with none, and the last with both.
pub data Mystery { name: Text, opening: Text, question: Text, hints: [Hint; 2], truths: [Truth; 3] }

pub data Script {
  title: Text,
  prologue: Text,
  love: Mystery,
  crime: Mystery,
  ghost: Mystery,
  beast: Mystery,
  gold: Mystery,
}

pub fn Script.mystery(self, thread: Thread) -> read Mystery {
  match thread {
    :love => @love
    :crime => @crime
    :ghost => @ghost
    :beast => @beast
    :gold => @gold
  }
}

pub fn Script.hint(self, clue: Clue) -> read Hint { @mystery(clue.thread).hints[clue.index] }

pub fn Script.truth(self, answer: Answer) -> read Truth {
  @mystery(answer.thread).truths[answer.depth]
}
