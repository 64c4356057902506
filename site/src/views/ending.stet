// What the evening came to.
import ../game
import ../repertoire { answers_in_a_tale }
import ../words/book { Book }
import ../words/verdict
import ./takings { Takings }

pub view Ending() {
  var is_counting = false

  <section class="ending" aria-label="The end of the evening">
    <div class="verdict">
      <h2>"{game.corner.hat}p buys {verdict.supper_for(game.corner.hat).label}."</h2>
      <p>{verdict.next_goal(game.corner.hat)}</p>
      <p class="tally">{verdict.tally(game.corner)}</p>
    </div>
    <div class="again">
      <h3>"Tomorrow evening, to a new crowd"</h3>
      for choice in Book.all { <BookButton choice={choice}/> }
      <footer>
        <button class="small" on.click={game.start_over()}>"Try this crowd again"</button>
        <button class="small" on.click={@is_counting = true}>"Count the hat"</button>
        <p class="best">"Your best hat: {game.kept.best_hat}p"</p>
      </footer>
    </div>
    if @is_counting { <Takings on.close={@is_counting = false}/> }
  </section>
}

view BookButton(choice: Book) {
  live title = choice.script().title

  <button class="book" aria-label="Tell {@title}" on.click={game.start_another(choice)}>
    <b>{@title}</b>
    <small>"{game.kept.found_in(choice)} of {answers_in_a_tale} answers found"</small>
  </button>
}
