// Who comes down the street, before they've heard a word.
import ./tale { Thread }

// Money is counted in pence, and time in beats of the tale.
pub type Purse = Int where 1 <= it <= 30
pub type SpareTime = Int where 1 <= it <= 20

// Those with the most to give tend to have the least time. `patience` is the confusion at which
// someone gives up.
pub table Trade | label: Str      | purse: Purse | spare_time: SpareTime | patience: Size {
  banker        | "banker"        | 24           | 5                     | 3
  doctor        | "doctor"        | 18           | 6                     | 4
  duchess       | "duchess"       | 30           | 8                     | 3
  baker         | "baker"         | 12           | 7                     | 4
  constable     | "constable"     | 10           | 8                     | 4
  sailor        | "sailor"        | 14           | 10                    | 5
  nun           | "nun"           | 8            | 12                    | 5
  sweep         | "chimney sweep" | 8            | 9                     | 4
  poet          | "poet"          | 5            | 14                    | 6
  child         | "child"         | 3            | 12                    | 6
}

// A person is known by their name. Their `fancy` is the kind of mystery that they like best.
pub data Person { name: Text, trade: Trade, fancy: Thread, spare_time: SpareTime }
