// The teller's choices: a card for each mystery, and one for the hat.
import widgets/dialog
import ../double_click
import ../game
import ../rules/corner { ring_size }
import ../rules/report
import ../rules/tale { Move, Thread, depth_of, is_answered, most_clues }
import ../words/commentary
import ./sign { Sign }

pub view Deck() {
  <section class="deck" aria-label="Your next beat">
    for thread in Thread.all { <MysteryCard thread={thread}/> }
    <HatCard/>
  </section>
}

view MysteryCard(thread: Thread) {
  live tale = game.corner.tale
  live name = game.script.mystery(thread).name
  live depth = depth_of(@tale.beats, thread)
  live is_open = @tale.is_open(thread)
  live is_resolved = is_answered(@tale.beats, thread)
  live fans = game.corner.fans_of(thread).with_noun("fan", "fans")

  // When Resolve removes the buttons, the card takes the focus, so Tab goes on from here.
  <article
    class="mystery thread-{thread.name}"
    class.open={@is_open}
    class.resolved={@is_resolved}
    aria-label={@name}
    tabindex="-1"
  >
    <header>
      <Sign thread={thread}/>
      <div>
        <h2>{@name}</h2>
        <small>
          if @is_open {
            "{@depth} of {most_clues} clues, {@fans}"
          } else if @is_resolved {
            "Resolved"
          } else {
            "{thread.label}, {@fans}"
          }
        </small>
      </div>
    </header>
    if @is_resolved {
      <p class="truth">"Because {game.script.mystery(thread).truths[@depth].gist}."</p>
    } else {
      // Open and Deepen are one button, so that it keeps the focus.
      <Choice
        verb={if @is_open { "Deepen" } else { "Open" }}
        subject={@name}
        move={if @is_open { :deepen(thread) } else { :open(thread) }}
      />
      if @is_open {
        <Choice verb="Recap" subject={@name} move={:recap(thread)}/>
        <Choice verb="Resolve" subject={@name} move={:resolve(thread)}/>
      }
    }
  </article>
}

view Choice(verb: Str, subject: Str, move: Move) {
  live hint = report.forecast(game.evening, move).map(commentary.reactions)

  <MoveButton verb={verb} move={move} hint={@hint} aria-label="{verb} {subject}"/>
}

// Besides its hint, this says what its move would cost. Pointing at it or giving it the focus shows
// on the street what the move would do, until that ends or a move is made.
view MoveButton(verb: Str, move: Move, hint: Text?, ...button) {
  live forecast = report.forecast(game.evening, move)
  live leaving = if @forecast is some(forecast) { commentary.leaving(forecast) } else { none }
  live afterward = if move is :resolve(_) {
    @forecast.map(commentary.money_afterward)
  } else {
    none
  }

  live guard = double_click.key_guard()

  <button
    class="choice"
    class.tossing={@forecast is some(forecast) and forecast.tossed() > 0}
    aria-description={[hint, @leaving, @afterward].filter_map(part => part).join(", ")}
    disabled={@forecast is none}
    on.click={if @guard.allows(event.click_count) { game.play(move) }}
    on.pointerenter={game.consider(move)}
    on.pointerleave={game.consider(none)}
    on.focus={game.consider(move)}
    on.blur={game.consider(none)}
    ...
  >
    <b>{verb}</b>
    if hint is some(words) { <small><Phrases words={words}/></small> }
    if @leaving is some(words) { <small class="leaving">{words}</small> }
    if @afterward is some(words) { <small class="afterward"><Phrases words={words}/></small> }
  </button>
}

// A line may break only at a comma.
view Phrases(words: Str) {
  for i, part in words.split_text(", ").list() key i {
    if i > 0 { ", " } <span>{part}</span>
  }
}

view HatCard() {
  live on_offer = game.corner.on_offer()
  live is_told = not game.corner.has_more_to_tell()
  live has_ring = game.corner.has_ring()
  live hat_hint = if game.corner.beats_left() == 0 {
    "no beats left"
  } else if @has_ring {
    "{@on_offer}p on offer"
  } else {
    "needs a ring of {ring_size}"
  }

  live is_interval = game.run.has_night_to_come()
  live end = if @is_interval { "end the night" } else { "end" }
  live bow_hints: List<Text> = [
    if @has_ring { "{@end}, and collect {@on_offer}p" } else { "{@end}, with no last hat" },
  ] + if @is_interval { ["{game.run.returning().size} would come back"] } else { [] }

  <article class="hat">
    <MoveButton
      verb="Pass the hat"
      move={:pass_hat}
      hint={@hat_hint}
      class.ready={@has_ring and @on_offer > 0 and not @is_told}
      aria-label="Pass the hat"
    />
    <button
      class="choice"
      class.ready={@is_told}
      aria-label="Take a bow"
      aria-description={@bow_hints.join(", ")}
      on.click={ask_to_bow()}
    >
      <b>"Take a bow"</b>
      for i, hint in @bow_hints key i { <small>{hint}</small> }
    </button>
  </article>
}

action ask_to_bow() {
  skip if running

  if game.corner.has_more_to_tell() {
    asked_at = copy game.corner
    detail = "You still have {game.corner.beats_left().with_noun("beat", "beats")}."
    if not await dialog.confirm(
      if game.run.has_night_to_come() { "End the night here?" } else { "End the tale here?" },
      detail: detail,
      accept: "End it",
      decline: "Go on",
    ) {
      return
    }

    // Another tab may have moved the serial on while the question was open.
    if game.corner != asked_at { return }
  }

  game.bow()
}
