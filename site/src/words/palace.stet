import ./script { Hint, Mystery, Script, Truth }

pub const words = Script {
  title: "The Palace of Nine Hundred Doors",
  prologue: "It was in the palace of nine hundred doors, on the eve of the old queen's birthday.",
  love,
  crime,
  ghost,
  beast,
  gold,
}

const love = Mystery {
  name: "the gardener's turnips",
  opening: "The royal gardener has dug up every rose in the grounds, and planted turnips in their place.",
  question: "Why has the gardener swapped the roses for turnips?",
  hints: [
    Hint {
      told: "The turnips are planted in loops and curls, which make no sense except from the queen's high window.",
      scrap: "some turnips in loops and curls",
    },
    Hint {
      told: "Before she was crowned, the queen was a farm girl. She once promised to wait for a boy in a turnip field.",
      scrap: "a promise in a turnip field",
    },
  ],
  truths: [
    Truth { gist: "nobody can make soup out of roses", flourish: "He had been trying for years." },
    Truth {
      gist: "a gardener is writing a love letter in vegetables",
      flourish: "The queen has corrected the spelling, in leeks.",
    },
    Truth {
      gist: "a farm boy has brought the field to the girl",
      flourish: "She came down in her slippers, sixty years late, and said he'd grown.",
    },
  ],
}

const crime = Mystery {
  name: "the poisoned cake",
  opening: "The birthday cake has been poisoned. The royal taster knows it, and has asked for a second slice.",
  question: "Why does the taster want more poisoned cake?",
  hints: [
    Hint {
      told: "The cook has poisoned every dinner for thirty years, and the taster has never so much as hiccuped.",
      scrap: "thirty years of poisoned dinners",
    },
    Hint {
      told: "Once, when the cook was away, the taster ate a wholesome lunch. He was dangerously ill for a week.",
      scrap: "a dangerously wholesome lunch",
    },
  ],
  truths: [
    Truth {
      gist: "it really is an excellent cake",
      flourish: "His last words were a request for the recipe.",
    },
    Truth {
      gist: "the cook has been sold sugar as arsenic all along",
      flourish: "The chemist has a conscience, and a very large house.",
    },
    Truth {
      gist: "a poisoner is keeping her oldest enemy alive",
      flourish: "He can't live without it now. She gave up on the queen years ago.",
    },
  ],
}

const ghost = Mystery {
  name: "the nine hundredth door",
  opening: "Every night, something knocks three times on the nine hundredth door. There is no room behind it.",
  question: "Why does something knock on a door to nowhere?",
  hints: [
    Hint {
      told: "The knocks come from low down, at about the height of a child of six.",
      scrap: "some knocks from low down",
    },
    Hint {
      told: "Seventy years ago the queen played a game of hide-and-seek with her brother, and was called away to her lessons.",
      scrap: "a game of hide-and-seek",
    },
  ],
  truths: [
    Truth {
      gist: "the plumbing is four hundred years old",
      flourish: "A man is coming on Tuesday.",
    },
    Truth {
      gist: "a very small ghost is too polite to walk through walls",
      flourish: "Somebody said 'Come in,' and now he's everywhere.",
    },
    Truth {
      gist: "a little boy is still waiting to be found",
      flourish: "The queen knelt down and whispered, 'There you are.' It has been quiet ever since.",
    },
  ],
}

const beast = Mystery {
  name: "the goose on the throne",
  opening: "This morning there was a goose on the throne, and all the ministers were bowing to it.",
  question: "Why are the ministers bowing to a goose?",
  hints: [
    Hint {
      told: "Every law for the past nine years has been signed with a muddy, three-toed footprint.",
      scrap: "a muddy footprint on a law",
    },
    Hint {
      told: "In those years there has been no war. Three invading generals went home with bandaged ankles.",
      scrap: "three generals with bandaged ankles",
    },
  ],
  truths: [
    Truth {
      gist: "the prime minister has dropped a collar stud",
      flourish: "They were all just helping to look.",
    },
    Truth {
      gist: "a goose has been running the country for years",
      flourish: "Bread is free now, and it has to be thrown.",
    },
    Truth {
      gist: "the whole world is frightened of one goose",
      flourish: "Historians call it the Long Peace. She calls it HONK.",
    },
  ],
}

const gold = Mystery {
  name: "the shrinking crown",
  opening: "The crown is getting smaller. Once it rested on the queen's ears, and now it would fit an egg.",
  question: "Why is the queen's crown shrinking?",
  hints: [
    Hint {
      told: "The maids keep finding gold dust in the royal bed, and a nail file under the pillow.",
      scrap: "a nail file under a pillow",
    },
    Hint {
      told: "And in the poorest streets, people keep breaking their teeth on something bright in the bread.",
      scrap: "something bright in the bread",
    },
  ],
  truths: [
    Truth {
      gist: "somebody washed the crown too hot",
      flourish: "It says quite clearly on the label.",
    },
    Truth {
      gist: "the queen is very bad at cards",
      flourish: "She owes the bishop most of the north.",
    },
    Truth {
      gist: "the queen has been giving the kingdom back, a crumb at a time",
      flourish: "When the last of it has gone, she plans to keep bees.",
    },
  ],
}
