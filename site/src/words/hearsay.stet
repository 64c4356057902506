// A listener's memory of the tale, as they tell it at home.
import ../rules/listener { Listener }
import ../rules/memory { Episode, remember }
import ../rules/person { Trade }
import ../rules/run { Outlook }
import ../rules/tale { Clue, Thread }
import ./narration { listed }
import ./script { Script }

// A passage that begins with a mystery's question has that mystery's thread.
pub data Passage { text: Text, thread: Thread? = none }

// Whom someone tells, how they begin, and what calls them away when their time runs out.
data Voice { audience: Str, greeting: Str, errand: Str }

fn voice_of(trade: Trade) -> Voice {
  match trade {
    :banker => Voice {
      audience: "to the office cat",
      greeting: "I shall give you the summary.",
      errand: "the markets were closing",
    }
    :doctor => Voice {
      audience: "to a patient who can't get away",
      greeting: "A most unusual case. Hold still.",
      errand: "somebody went and had twins",
    }
    :duchess => Voice {
      audience: "to the second footman",
      greeting: "One has been among the people, James.",
      errand: "one's carriage came",
    }
    :baker => Voice {
      audience: "to tomorrow's dough",
      greeting: "Well, you'll never guess.",
      errand: "I smelled my buns burning",
    }
    :constable => Voice {
      audience: "in a report to the sergeant",
      greeting: "At dusk I observed a story in progress.",
      errand: "somebody shouted 'Stop, thief'",
    }
    :sailor => Voice {
      audience: "to a parrot",
      greeting: "Every word of this is true, and I was nearly there.",
      errand: "the tide turned",
    }
    :nun => Voice {
      audience: "in a whisper, during prayers",
      greeting: "I believe it was a parable.",
      errand: "the bell rang for vespers",
    }
    :sweep => Voice {
      audience: "up a chimney",
      greeting: "Here, listen to this.",
      errand: "I saw my master coming",
    }
    :poet => Voice {
      audience: "to the moon",
      greeting: "I have had an idea, entirely my own.",
      errand: "I thought of a rhyme for 'orange'",
    }
    :child => Voice {
      audience: "to a one-eyed bear",
      greeting: "Sit up. I'm doing a story.",
      errand: "I got called in for my bath",
    }
  }
}

pub fn audience_of(trade: Trade) -> Str { voice_of(trade).audience }

pub fn retell(script: Script, listener: Listener, outlook: Outlook = :ended) -> List<Passage> {
  recalled = remember(listener.heard)
  unanswered = no_answer(listener, outlook)
  var passages = recalled.episodes.map(episode => retell_episode(script, episode, unanswered))
  if not recalled.stray_clues.is_empty() {
    passages.push(Passage {
      text: "It had {scraps(script, recalled.stray_clues)} in it, for some reason.",
    })
  }

  for i, answer in recalled.stray_answers {
    lead = if i == 0 { "It turns out that" } else { "Also," }
    passages.push(Passage { text: "{lead} {script.truth(answer).gist}. I hadn't asked." })
  }

  if passages.is_empty() { passages.push(Passage { text: no_story(listener) }) }
  greeting = Passage { text: voice_of(listener.person.trade).greeting }
  [greeting] + passages + [Passage { text: parting(listener, outlook) + sequel(outlook) }]
}

fn retell_episode(script: Script, episode: Episode, unanswered: Str) -> Passage {
  var text = copy script.mystery(episode.question).question
  if not episode.clues.is_empty() { text.add(" Well, consider {scraps(script, episode.clues)}.") }
  text.add(match episode.ending {
    :heard(answer) => " It's because {script.truth(answer).gist}. {script.truth(answer).flourish}"
    :borrowed(answer) => " As far as I could tell, it's because {script.truth(answer).gist}."
    :guessed(clue) => " I never heard, but I blame {script.hint(clue).scrap}."
    :missing => " {unanswered}"
  })

  Passage { text, thread: episode.question }
}

fn no_answer(listener: Listener, outlook: Outlook) -> Text {
  if outlook == :coming_back { return "I haven't found out yet, and I shan't sleep." }
  if listener.departure() == :incurious { return "I never found out." }
  "I never found out, and I shan't sleep."
}

fn scraps(script: Script, clues: [Clue]) -> Text {
  listed(clues.map(clue => script.hint(clue).scrap))
}

fn no_story(listener: Listener) -> Text {
  if listener.heard.is_empty() {
    "Somebody on a crate said good night, and bowed. I've no idea what came before."
  } else {
    "It was about a hat, and how there ought to be money in it."
  }
}

fn parting(listener: Listener, outlook: Outlook) -> Text {
  match listener.departure() {
    some(:confused) => "By then my head hurt, so I came away."
    some(:satisfied) => "That was all I'd wanted to know, so I came home happy."
    some(:incurious) => "Then I found that I didn't much mind what came next."
    some(:out_of_time) => "I'd have stayed, but {voice_of(listener.person.trade).errand}."
    none => if outlook == :ended {
      "And that was the end."
    } else {
      "And that was all for the night."
    }
  }
}

table sequel(outlook: Outlook) -> Str {
  :coming_back        => " I'm going back tomorrow, to hear the rest."
  :too_late           => " I went back for the rest, but the teller had gone."
  :ended or :left_off => ""
}
