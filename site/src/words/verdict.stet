// How the evening is judged.
import ../rules/listener { Listener }
import ../rules/memory { remember }
import ../rules/run { Run }

// Moves made at random earn about 17p, and the best that a search found was 100p to 150p.
pub table Supper | price: Int | label: Str {
  nothing        | 0          | "a good long look at the bakery"
  bread          | 1          | "a heel of bread"
  soup           | 25         | "a bowl of soup"
  pie            | 50         | "a hot pie"
  bed            | 75         | "a pie and a bed at the inn"
  feast          | 100        | "a feast and the best room"
}

pub fn supper_for(pence: Int) -> Supper {
  Supper.all.last_where(supper => supper.price <= pence) else :nothing
}

pub fn what_it_buys(pence: Int) -> Text { "{pence}p buys {supper_for(pence).label}." }

pub fn next_goal(pence: Int) -> Text {
  next = Supper.all.first_where(supper => supper.price > pence)
    else return "No teller in town eats better."
  "Another {next.price - pence}p would have bought {next.label}."
}

pub fn tally(run: Run) -> Text {
  nights = run.counted_nights()
  stopped = run.seen_on(nights)
  paid = nights.sum(night => night.gifts.size)
  muddled = stopped.count(listener => {
    remember(listener.heard).episodes.any(episode => episode.ending is :borrowed(_))
  })

  "{stopped.size} stopped, {paid} paid, and {muddled} went home with the wrong answer."
}

// Returns the id of the listener whose story is most worth reading first.
pub fn oddest_listener(folk: [Listener]) -> Int? {
  List.filled_by(folk.size, id => id).max_by(id => {
    remember(folk[id].heard).episodes.sum(episode => match episode.ending {
      :borrowed(_) => 10
      :guessed(_) => 4
      :heard(_) => 2
      :missing => 1
    })
  })
}
