// What the evening came to.
import ../game
import ../words/verdict

pub view Ending() {
  <section class="ending" aria-label="The end of the evening">
    <div class="verdict">
      <h2>"{game.corner.hat}p buys {verdict.supper_for(game.corner.hat).label}."</h2>
      <p>{verdict.next_goal(game.corner.hat)}</p>
      <p class="tally">{verdict.tally(game.corner)}</p>
      <p class="invitation">"Tap a lit window to read the story that went home there."</p>
    </div>
  </section>
}
