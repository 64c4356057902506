// What the teller has just said, and what came of it.
import ../game
import ../words/commentary
import ../words/narration

pub view Caption() {
  <div class="caption" role="status">
    <p class="spoken" key={(game.corner.tale.beats.size, game.corner.is_over)}>
      {narration.latest(game.script, game.run)}
    </p>
    <p class="outcome">{commentary.outcome(game.corner, game.latest)}</p>
  </div>
}
