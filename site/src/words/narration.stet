// What the teller says aloud.
import ../rules/tale { Beat, Thread, is_answered, is_pending }
import ./script { Script }

const recap_leads: List<Text> = [
  "For those just joining us!",
  "Come closer, you at the back, and I'll catch you up.",
  "New faces! Here's what we're all dying to know.",
]

const answer_leads: List<Text> = [
  "The truth is simple:",
  "And now I can tell you:",
  "Hush, now, for here it is at last:",
]

const hat_lines: List<Text> = [
  "Friends, a tale can't live on air, and nor can its teller. Here comes the hat.",
  "The hat again, good people, for any who haven't yet met it.",
]

// Returns the words for the last of these beats, which depend on what led up to it.
pub fn line(script: Script, beats: [Beat]) -> Text {
  beat = beats.last() else return script.prologue
  earlier = beats[..beats.size - 1]
  match beat {
    :opening(thread) => "{script.mystery(thread).opening} {script.mystery(thread).question}"
    :clue(clue) => script.hint(clue).told
    :recap(thread) => {
      lead = in_turn(recap_leads, earlier.count(other => other is :recap(_)))
      "{lead} {script.mystery(thread).question}"
    }
    :answer(answer) => {
      truth = script.truth(answer)
      "{answer_leads[answer.depth]} {truth.gist}. {truth.flourish}"
    }
    :hat => hat_lines[if earlier.has(:hat) { 1 } else { 0 }]
  }
}

fn in_turn(choices: [Text], turn: Size) -> Text { choices[turn % choices.size] }

// The teller's last words own up to any mystery that was left hanging.
pub fn farewell(script: Script, beats: [Beat]) -> Text {
  hanging = Thread.all.filter(thread => is_pending(beats, thread))
  if not hanging.is_empty() {
    names = hanging.map(thread => script.mystery(thread).name)
    return "As for {listed(names)}, you must come back tomorrow. Good night!"
  }

  if Thread.all.any(thread => is_answered(beats, thread)) {
    "And that's how it was, or near enough. Good night!"
  } else {
    "And nothing whatever happened. Good night!"
  }
}

// Joins these as in "a, b and c".
pub fn listed(items: [Text]) -> Text {
  if items.size < 2 { return items.join("") }
  "{items[..items.size - 1].join(", ")} and {items[items.size - 1]}"
}
