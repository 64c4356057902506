// What the page says about the crowd, as opposed to what the teller says to it.
import ../rules/corner { Corner }
import ../rules/listener { Departure, Listener }
import ../rules/report { Report }
import ./narration { listed }

pub table how_they_left(departure: Departure) -> Str {
  :confused    => "left confused"
  :satisfied   => "had their answer and left"
  :incurious   => "lost interest"
  :out_of_time => "ran out of time"
}

// For example, "5 thrilled, 2 baffled".
pub fn reactions(report: Report) -> Text {
  if report.reactions.size == 0 { return "nobody to hear" }
  report.tally().map(((reaction, count)) => "{count} {reaction.label}").join(", ")
}

// For example, "3 go". It's none if nobody would.
pub fn leaving(forecast: Report) -> Text? {
  match forecast.leavers.size {
    0 => none
    1 => "1 goes"
    count => "{count} go"
  }
}

// For example, "4p tossed, then 8p on offer".
pub fn money_afterward(forecast: Report) -> Text {
  offer = if forecast.on_offer is some(pence) { "then {pence}p on offer" } else { "then no ring" }
  if forecast.tossed() > 0 { "{forecast.tossed()}p tossed, {offer}" } else { offer }
}

pub fn outcome(corner: Corner, report: Report) -> Text {
  if corner.is_over {
    return "{last_hat(corner, report)} Tap a lit window to read the story told there."
  }

  beat = report.beat else return first_comers(corner)
  var sentences: List<Text> = [if beat == :hat { takings(report) } else { heard_by(report) }]
  for departure in Departure.all {
    leavers = report.leavers.filter(id => corner.crowd[id].departure() == departure)
    if leavers.is_empty() { continue }
    names = leavers.map(id => corner.crowd[id].person.name)
    who = if names.size > 2 { "{names.size} people" } else { listed(names) }
    sentences.push("{who} {how_they_left(departure)}.")
  }

  if report.tossed() > 0 {
    sentences.push("{report.tossed()}p was tossed into the hat.")
  }

  if not corner.has_more_to_tell() {
    reason = if corner.beats_left() == 0 { "The light has gone" } else { "That's the whole tale" }
    sentences.push("{reason}, so take your bow.")
  }

  sentences.join(" ")
}

fn first_comers(corner: Corner) -> Text {
  if corner.told_earlier == 0 {
    return "A few people have stopped. Open a mystery to hold them."
  }

  regulars = corner.crowd.count(listener => listener.is_regular())
  strangers = (corner.crowd.size - regulars).with_noun("stranger", "strangers")
  if regulars == 0 { return "{strangers} have stopped." }
  "{regulars.with_noun("regular", "regulars")} and {strangers} have stopped."
}

fn heard_by(report: Report) -> Text {
  if report.reactions.size == 0 { "Nobody heard." } else { "{reactions(report)}." }
}

fn takings(report: Report) -> Text {
  if report.gifts.is_empty() { return "The hat came back no heavier." }
  "{report.gifts.size.with_noun("listener", "listeners")} gave {report.takings()}p."
}

fn last_hat(corner: Corner, report: Report) -> Text {
  if corner.has_ring() { takings(report) } else { "There was no ring to pass the hat to." }
}

// A word or two on where someone stands with the hat.
pub fn money(corner: Corner, listener: Listener) -> Text {
  if listener.given() > 0 { return "gave {listener.given()}p" }
  if corner.is_over or not listener.is_present() { return "gave nothing" }
  if listener.offer() > 0 { "offers {listener.offer()}p" } else { "no offer yet" }
}

// For example, "Heard beats 3 to 9, and lost interest. Gave 4p, from a purse of 12p."
pub fn visit(corner: Corner, id: Int) -> Text {
  listener = corner.crowd[id]
  stay = beats_heard(listener) + how_it_ended(corner, listener)
  "{stay}. {purse(corner, listener)}"
}

// For example, "Gave 6p on night 1, from a purse of 12p."
pub fn purse(corner: Corner, listener: Listener, paid_on: Int? = none) -> Text {
  when = if paid_on is some(night) { " on night {night}" } else { "" }
  "{capitalized(money(corner, listener))}{when}, from a purse of {listener.person.trade.purse}p."
}

pub fn beats_heard(listener: Listener) -> Text {
  (first, last) = (listener.missed + 1, listener.missed + listener.stayed())
  match listener.stayed() {
    0 => "Heard nothing"
    1 => "Heard beat {first}"
    else => "Heard beats {first} to {last}"
  }
}

pub fn how_it_ended(corner: Corner, listener: Listener) -> Text {
  if listener.departure() is some(departure) { return ", and {how_they_left(departure)}" }
  if not corner.is_over { return " so far" }
  if corner.format == :serial { ", and was there at the bow" } else { ", and was there at the end" }
}

fn capitalized(text: Str) -> Text { text[..1].upper_ascii() + text[1..] }
