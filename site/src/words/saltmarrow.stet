import ./script { Hint, Mystery, Script, Truth }

pub const words = Script {
  title: "The Night the Sea Went Out",
  prologue: "It was in Saltmarrow, the night the sea went out and forgot to come back.",
  love,
  crime,
  ghost,
  beast,
  gold,
}

const love = Mystery {
  name: "the widow's supper",
  opening: "The widow Marl has lived alone for twenty years, yet every night she lays the table for two.",
  question: "Why does the widow lay two places for supper?",
  hints: [
    Hint {
      told: "Each morning the second plate is clean, and the second chair is soaking wet.",
      scrap: "a soaking wet chair",
    },
    Hint {
      told: "Under that chair the maid found a wedding ring, with a barnacle growing on it.",
      scrap: "a ring with a barnacle on it",
    },
  ],
  truths: [
    Truth {
      gist: "an old lady likes to eat two suppers",
      flourish: "She changes chairs for the pudding.",
    },
    Truth {
      gist: "a seal has come courting",
      flourish: "His manners are perfect, and he brings his own fish.",
    },
    Truth {
      gist: "a drowned man walks home along the seabed every night",
      flourish: "He swore he'd never be late for supper, and he never has been.",
    },
  ],
}

const crime = Mystery {
  name: "the stolen bell",
  opening: "Somebody stole the great bell from the harbor church, and left a receipt for it.",
  question: "Why would a thief leave a receipt for a bell?",
  hints: [
    Hint {
      told: "The receipt is in green ink, and in all the town only the judge owns a bottle.",
      scrap: "a bottle of green ink",
    },
    Hint {
      told: "The judge had sentenced a boy to hang when that bell next struck noon. Then he was seen weeping.",
      scrap: "a weeping judge",
    },
  ],
  truths: [
    Truth {
      gist: "a burglar was very nicely brought up",
      flourish: "He also wiped his feet and fed the cat.",
    },
    Truth {
      gist: "the judge can't abide being woken before ten",
      flourish: "He tried himself on Monday, and got off with a warning.",
    },
    Truth {
      gist: "the judge has made sure that noon will never come",
      flourish: "The boy is eighty now. In Saltmarrow it is still, by law, the morning.",
    },
  ],
}

const ghost = Mystery {
  name: "the lighthouse",
  opening: "The lighthouse keeper died in March. His lamp still lights itself, but now it points inland.",
  question: "Why does the dead keeper's lamp point inland?",
  hints: [
    Hint {
      told: "The light creeps along the moor road, at just the pace of somebody out for a walk.",
      scrap: "a light out for a walk",
    },
    Hint {
      told: "Where the beam ends, a shepherd found a pair of red boots, a girl's, worn right through.",
      scrap: "a pair of red boots",
    },
  ],
  truths: [
    Truth {
      gist: "a very fat gull has been sitting on the lever",
      flourish: "It has been spoken to.",
    },
    Truth {
      gist: "a ghost is seeing the drunkards home",
      flourish: "Not one has fallen in the ditch since Easter.",
    },
    Truth {
      gist: "a dead man is still lighting his runaway daughter home",
      flourish: "She came in barefoot at dawn, and the lamp went out at last.",
    },
  ],
}

const beast = Mystery {
  name: "the marching crabs",
  opening: "At midnight ten thousand crabs marched up the high street and formed an orderly line at the town hall.",
  question: "Why are the crabs lining up at the town hall?",
  hints: [
    Hint {
      told: "Each crab was holding a very small slip of paper, marked with a cross.",
      scrap: "some very small slips of paper",
    },
    Hint {
      told: "The mayor, people now recalled, had never once been seen to walk forwards.",
      scrap: "a mayor who never walked forwards",
    },
  ],
  truths: [
    Truth {
      gist: "a crab will join any line it sees",
      flourish: "The one in front had only stopped to rest.",
    },
    Truth {
      gist: "the crabs have been given the vote",
      flourish: "They lean neither left nor right, but go both ways with ease.",
    },
    Truth {
      gist: "the mayor is four hundred crabs in a long coat",
      flourish: "The rest had come to relieve the day shift. He was re-elected.",
    },
  ],
}

const gold = Mystery {
  name: "the miser's chest",
  opening: "Old Crake the miser dragged his treasure chest a mile across the bare seabed, and came back without it, singing.",
  question: "Why did the miser leave his gold on the seabed?",
  hints: [
    Hint {
      told: "He got a paper for it, folded tight, with a seal of green wax and seaweed.",
      scrap: "a seal of wax and seaweed",
    },
    Hint {
      told: "It was a bill, for fifty years of herring. At the bottom it said: FINAL NOTICE.",
      scrap: "a bill for fifty years of herring",
    },
  ],
  truths: [
    Truth {
      gist: "a treasure chest is very bad for the back",
      flourish: "He has slept beautifully ever since.",
    },
    Truth {
      gist: "the mermaids offer nine per cent",
      flourish: "It is, they admit, an offshore account.",
    },
    Truth {
      gist: "the sea had never once been paid",
      flourish: "One miser settled for the whole town, and has denied it ever since.",
    },
  ],
}
