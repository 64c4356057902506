// What the teller has just said, and what came of it.
import ../game
import ../words/commentary
import ../words/narration

pub view Caption() {
  live beats = game.corner.tale.beats

  <div class="caption" role="status">
    <p class="spoken" key={(@beats.size, game.corner.is_over)}>
      if game.corner.is_over {
        {narration.farewell(game.script, @beats)}
      } else {
        {narration.line(game.script, @beats)}
      }
    </p>
    <p class="outcome">{commentary.outcome(game.corner, game.latest)}</p>
  </div>
}
