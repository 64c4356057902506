// The teller's choices: a card for each mystery, and one for the hat.
import widgets/dialog
import ../game
import ../rules/corner { ring_size }
import ../rules/report
import ../rules/tale { Move, Thread, depth_of, is_answered, most_clues }
import ../words/commentary
import ./sign { Sign }

pub view Deck() {
  <section class="deck" aria-label="Your next beat">
    for thread in Thread.all { <MysteryCard thread={thread}/> }
    <HatCard/>
  </section>
}

view MysteryCard(thread: Thread) {
  live tale = game.corner.tale
  live name = game.script.mystery(thread).name
  live depth = depth_of(@tale.beats, thread)
  live is_open = @tale.is_open(thread)
  live is_resolved = is_answered(@tale.beats, thread)

  <article class="mystery thread-{thread.name}" class.open={@is_open} class.resolved={@is_resolved}>
    <header>
      <Sign thread={thread}/>
      <div>
        <h2>{@name}</h2>
        <small>
          if @is_open { "{@depth} of {most_clues} clues told" } else { {thread.label} }
        </small>
      </div>
    </header>
    if @is_resolved {
      <p class="truth">"Because {game.script.mystery(thread).truths[@depth].gist}."</p>
    } else {
      // Open and Deepen are one button, so that it keeps the focus.
      <Choice
        verb={if @is_open { "Deepen" } else { "Open" }}
        subject={@name}
        move={if @is_open { :deepen(thread) } else { :open(thread) }}
      />
      if @is_open {
        <Choice verb="Recap" subject={@name} move={:recap(thread)}/>
        <Choice verb="Resolve" subject={@name} move={:resolve(thread)}/>
      }
    }
  </article>
}

view Choice(verb: Str, subject: Str, move: Move) {
  live hint = report.forecast(game.corner, move).map(forecast => commentary.reactions(forecast))

  <button
    class="choice"
    aria-label="{verb} {subject}"
    aria-description={@hint}
    disabled={@hint is none}
    on.click={game.play(move)}
  >
    <b>{verb}</b>
    if @hint is some(hint) { <small>{hint}</small> }
  </button>
}

view HatCard() {
  live on_offer = game.corner.on_offer()
  live is_late = game.corner.beats_left() == 0
  live has_ring = game.corner.has_ring()

  <article class="hat">
    <button
      class="choice"
      class.ready={@has_ring and @on_offer > 0 and not @is_late}
      aria-label="Pass the hat"
      disabled={game.corner.beat_for(:pass_hat) is none}
      on.click={game.play(:pass_hat)}
    >
      <b>"Pass the hat"</b>
      <small>
        if @is_late {
          "no beats left"
        } else if @has_ring {
          "{@on_offer}p on offer"
        } else {
          "needs a ring of {ring_size}"
        }
      </small>
    </button>
    <button class="choice" class.ready={@is_late} aria-label="Take a bow" on.click={ask_to_bow()}>
      <b>"Take a bow"</b>
      <small>
        if @has_ring { "end, and collect {@on_offer}p" } else { "end, with no last hat" }
      </small>
    </button>
  </article>
}

action ask_to_bow() {
  skip if running

  beats_left = game.corner.beats_left()
  has_more_to_tell = Thread.all.any(thread => not is_answered(game.corner.tale.beats, thread))
  if beats_left > 0 and has_more_to_tell {
    detail = "You still have {beats_left.with_noun("beat", "beats")}."
    if not await dialog.confirm(
      "End the tale here?",
      detail: detail,
      accept: "End it",
      decline: "Go on",
    ) {
      return
    }
  }

  game.bow()
}
