import ../rules/tale { Answer, Clue, Thread }

test "every question asks why, and every gist and scrap fits in the middle of a sentence" {
  mystery = each(Book.all).script().mystery(each(Thread.all))
  expect mystery.question.starts_with("Why ") and mystery.question.ends_with("?")
  for phrase in mystery.truths.map(truth => truth.gist) + mystery.hints.map(hint => hint.scrap) {
    expect phrase[0] is 'a'..='z' and not phrase.ends_with(".")
  }
}

// The other tests take each tale's words as given, so they can't tell if two have changed places.
// Here each mystery has a word from its question, and one from each clue and each answer.
table key_words(book: Book, thread: Thread) -> (Str, [Str; 2], [Str; 3]) {
  :saltmarrow  | :love  => ("widow", ["soaking", "barnacle"], ["two suppers", "courting", "drowned"])
  :saltmarrow  | :crime => ("bell", ["green ink", "weeping"], ["burglar", "woken", "noon"])
  :saltmarrow  | :ghost => ("keeper", ["walk", "red boots"], ["gull", "drunkards", "daughter"])
  :saltmarrow  | :beast => ("crabs", ["of paper", "mayor"], ["any line", "vote", "long coat"])
  :saltmarrow  | :gold  => ("miser", ["seaweed", "herring"], ["the back", "mermaids", "paid"])
  :night_train | :love  => ("train", ["lace", "conductor"], ["caught", "veil", "proposing"])
  :night_train | :crime => ("shoe", ["detective", "limp"], ["two trips", "detect", "crowd"])
  :night_train | :ghost => ("carriage", ["newspapers", "pin"], ["guard", "season", "driver"])
  :night_train | :beast => ("bear", ["bicycle", "forest"], ["salmon", "circus", "clown"])
  :night_train | :gold  => ("stoker", ["soot", "child"], ["coal", "picture", "treasury"])
  :palace      | :love  => ("gardener", ["curls", "promise"], ["soup", "letter", "farm boy"])
  :palace      | :crime => ("cake", ["thirty years", "lunch"], ["excellent", "sugar", "enemy"])
  :palace      | :ghost => ("door", ["knocks", "hide-and-seek"], ["plumbing", "polite", "found"])
  :palace      | :beast => ("goose", ["footprint", "ankles"], ["collar", "country", "frightened"])
  :palace      | :gold  => ("crown", ["nail file", "bread"], ["washed", "cards", "crumb"])
}

test "what's remembered of each question, clue and answer is its own" {
  book = each(Book.all)
  thread = each(Thread.all)
  script = book.script()
  mystery = script.mystery(thread)
  (subject, clue_words, answer_words) = key_words(book, thread)
  expect mystery.opening.contains(subject) and mystery.question.contains(subject)
  for index, word in clue_words {
    hint = script.hint(Clue { thread, index })
    expect hint.told.contains(word) and hint.scrap.contains(word)
  }

  for depth, word in answer_words {
    expect script.truth(Answer { thread, depth }).gist.contains(word)
  }
}

// These hold a phrase together, and say nothing about the tale.
const joining_words: List<Text> = [
  "a", "and", "for", "in", "it", "of", "on", "some", "very", "who", "with",
]

// Returns the words without their endings, so that "slips" matches "slip".
fn stems_in(text: Str) -> List<Text> {
  var plain = text.lower_ascii()
  for mark in ["'s", ".", ",", ":"] { plain = plain.replace(mark, "") }
  plain.words().list().filter(word => not joining_words.has(word)).map(word => {
    Text(["ing", "ed", "e", "s"].filter_map(ending => word.strip_suffix(ending)).first() else word)
  })
}

test "a scrap says nothing that its clue didn't, since that may be all that someone heard" {
  var unheard = List<Text>()
  for book in Book.all {
    for thread in Thread.all {
      for hint in book.script().mystery(thread).hints {
        unheard += stems_in(hint.scrap).filter(stem => not stems_in(hint.told).has(stem))
      }
    }
  }

  expect unheard == []
}
