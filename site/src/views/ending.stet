// What the evening, the night or the whole serial came to.
import ../game
import ../keeping
import ../repertoire { answers_in_a_tale }
import ../words/book { Book }
import ../words/verdict
import ./billing { SerialButton }
import ./takings { Takings }

pub view Ending() {
  if game.run.has_night_to_come() {
    <section class="ending" aria-label="Between nights">
      <Supper/>
      <Tomorrow/>
    </section>
  } else {
    <section
      class="ending"
      aria-label={if game.is_serial { "The end of the serial" } else { "The end of the evening" }}
    >
      if game.is_serial { <ThreeSuppers/> } else { <Supper/> }
      <Again/>
    </section>
  }
}

view Supper() {
  <div class="verdict">
    <h2>{verdict.what_it_buys(game.corner.hat)}</h2>
    <p>{verdict.next_goal(game.corner.hat)}</p>
    <p class="tally">{verdict.tally(game.run)}</p>
  </div>
}

view ThreeSuppers() {
  live hats = game.run.hats()

  <div class="verdict">
    <h3>"A serial is judged by its leanest night"</h3>
    <h2>{verdict.what_it_buys(game.run.leanest())}</h2>
    <ul class="hats">
      for at, hat in @hats key at {
        untold = if at < game.run.night() { "" } else { ", untold" }
        <li>"Night {at + 1}{untold}: {verdict.what_it_buys(hat)}"</li>
      }
    </ul>
    <p class="tally">"That's {@hats.sum()}p in all. {verdict.tally(game.run)}"</p>
  </div>
}

view Tomorrow() {
  <div class="again">
    <button
      class="book tomorrow"
      aria-label="Begin night {game.run.night() + 1}"
      aria-description="{game.run.returning().size} will come back"
      on.click={game.begin_next_night()}
    >
      <b>"Begin night {game.run.night() + 1}"</b>
      <small>"{game.run.returning().size} will come back"</small>
    </button>
    <footer><CountButton/></footer>
  </div>
}

view Again() {
  <div class="again">
    <h3>"Tomorrow evening, to a new crowd"</h3>
    for choice in Book.all { <BookButton choice={choice}/> }
    <footer>
      <button class="small" on.click={game.start_over()}>
        if game.is_serial { "Try this crowd for one evening" } else { "Try this crowd again" }
      </button>
      <SerialButton/>
      <CountButton/>
      <div class="records">
        <p class="best">"Your best hat: {keeping.records.best_hat}p"</p>
        if game.is_serial or keeping.records.best_leanest > 0 {
          <p class="best">"Your best leanest night: {keeping.records.best_leanest}p"</p>
        }
      </div>
    </footer>
  </div>
}

view CountButton() {
  var is_counting = false

  <button class="small" on.click={@is_counting = true}>"Count the hat"</button>
  if @is_counting { <Takings on.close={@is_counting = false}/> }
}

view BookButton(choice: Book) {
  live title = choice.script().title

  <button class="book" aria-label="Tell {@title}" on.click={game.start_another(choice)}>
    <b>{@title}</b>
    <small>"{keeping.records.found_in(choice)} of {answers_in_a_tale} answers found"</small>
  </button>
}
