// Which crowd and which night this is, and the ways into and out of a serial.
import ../game

pub view Billing() {
  <div class="billing">
    <p>
      if game.is_serial {
        <b>"Night {game.run.night()} of {game.corner.format.nights}"</b> ", crowd"
      } else {
        "Crowd"
      }
      " {game.seed}"
    </p>
    if game.is_serial {
      <button class="small" on.click={game.leave_serial()}>"Leave the serial"</button>
    } else if game.corner.tale.beats.is_empty() and not game.corner.is_over {
      <SerialButton/>
    }
  </div>
}

pub view SerialButton() {
  <button class="small" on.click={game.start_serial()}>"Tell it as a serial"</button>
}
