import ./script { Hint, Mystery, Script, Truth }

pub const words = Script {
  title: "The Last Train to Vesper",
  prologue: "It was aboard the last train to Vesper, with the snow coming down and no stop until dawn.",
  love,
  crime,
  ghost,
  beast,
  gold,
}

const love = Mystery {
  name: "the bride in coach nine",
  opening: "In coach nine sits a woman in a wedding dress. She has ridden this train every night for eleven years.",
  question: "Why does the bride never get off the train?",
  hints: [
    Hint {
      told: "Her ticket has been punched so many times that it's as fine as lace.",
      scrap: "a ticket as fine as lace",
    },
    Hint {
      told: "Hold it to the lamp, and you'll see that the holes spell words. The conductor is a very shy man.",
      scrap: "a very shy conductor",
    },
  ],
  truths: [
    Truth {
      gist: "a wedding dress is caught in a door",
      flourish: "She doesn't like to make a fuss.",
    },
    Truth {
      gist: "a bride is having her veil made out of tickets",
      flourish: "It needs only another six years, and the groom says he can wait.",
    },
    Truth {
      gist: "a shy man is proposing at the rate of one hole a night",
      flourish: "She dressed for it on the first evening. Tonight he gets to the question mark.",
    },
  ],
}

const crime = Mystery {
  name: "the missing left shoes",
  opening: "While the passengers slept, somebody stole the left shoe of everyone on board.",
  question: "Why would anyone steal only left shoes?",
  hints: [
    Hint {
      told: "The famous detective in coach two has been asking people to take a little stroll for him.",
      scrap: "a famous detective",
    },
    Hint {
      told: "He is hunting a poisoner with a limp. And he has been sitting very still himself.",
      scrap: "a poisoner with a limp",
    },
  ],
  truths: [
    Truth {
      gist: "a thief is doing the job in two trips",
      flourish: "He'll be back on Thursday for the others.",
    },
    Truth {
      gist: "a detective had nothing to detect",
      flourish: "He solved it in four minutes, arrested himself, and has never been happier.",
    },
    Truth {
      gist: "the safest place for a limp is in a crowd of limps",
      flourish: "Two hundred people hobbled off at Vesper, and the detective was never seen again.",
    },
  ],
}

const ghost = Mystery {
  name: "the extra carriage",
  opening: "The train left the city with twelve carriages. After the long tunnel, it had thirteen.",
  question: "Why has the train grown an extra carriage?",
  hints: [
    Hint {
      told: "Its windows are furred with frost, and the people inside read newspapers forty years old.",
      scrap: "some very old newspapers",
    },
    Hint {
      told: "Forty years ago a carriage came loose in that tunnel. Tonight's driver was the boy who forgot the pin.",
      scrap: "a boy who forgot a pin",
    },
  ],
  truths: [
    Truth {
      gist: "the guard can't count in the dark",
      flourish: "After the next tunnel it had nine.",
    },
    Truth {
      gist: "the dead have season tickets",
      flourish: "They say the service has gone downhill.",
    },
    Truth {
      gist: "an old driver has gone back for everyone he left behind",
      flourish: "They drew into Vesper forty years late, and every one of them was met.",
    },
  ],
}

const beast = Mystery {
  name: "the bear in first class",
  opening: "There is a bear in first class. He has a valid ticket, and he is crying into the menu.",
  question: "Why is the bear in first class crying?",
  hints: [
    Hint {
      told: "In the rack above him is a tiny bicycle, tied with a black ribbon.",
      scrap: "a tiny bicycle",
    },
    Hint {
      told: "He keeps unfolding a child's drawing of a forest. It's signed by a clown, and says: GO HOME, OLD FRIEND.",
      scrap: "a clown's drawing of a forest",
    },
  ],
  truths: [
    Truth {
      gist: "the dining car has run out of salmon",
      flourish: "He has been offered the quiche.",
    },
    Truth {
      gist: "the circus has hired a younger bear",
      flourish: "It can't even do the bit with the umbrella.",
    },
    Truth {
      gist: "a clown saved up all his life to set a bear free",
      flourish: "The train slowed by the pines. He left the bicycle, and then came back for it.",
    },
  ],
}

const gold = Mystery {
  name: "the stoker's shovel",
  opening: "The stoker has been shoveling something into the firebox all night, and it isn't coal. It's banknotes.",
  question: "Why is the stoker burning a fortune?",
  hints: [
    Hint {
      told: "Every note has the king's face on it. So, under the soot, does the stoker.",
      scrap: "a king's face under some soot",
    },
    Hint {
      told: "The coal ran out at midnight, and in the last coach lies a child with a fever, who must reach the doctor by dawn.",
      scrap: "a child with a fever",
    },
  ],
  truths: [
    Truth {
      gist: "the price of coal has gone up again",
      flourish: "It works out cheaper this way.",
    },
    Truth {
      gist: "the king hates that picture of himself",
      flourish: "They have never once got the nose right.",
    },
    Truth {
      gist: "a king is spending his whole treasury on one small girl",
      flourish: "The crown went in at the last hill. She's a grandmother now, and a republican.",
    },
  ],
}
