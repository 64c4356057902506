// Which crowd and which night this is, and the ways into and out of a serial.
import widgets/dialog
import ../game

pub view Billing() {
  <div class="billing">
    <p>
      if game.is_serial {
        <b>"Night {game.run.night()} of {game.corner.format.nights}"</b> ", crowd"
      } else {
        "Crowd"
      }
      " {game.seed}"
    </p>
    if game.is_serial {
      if game.is_serial_unsaved { <p role="alert">"This browser won't save it."</p> }
      <button class="small" on.click={game.leave_serial()}>"Leave the serial"</button>
    } else {
      if game.unfinished_serial is not none {
        <button class="small primary" on.click={game.continue_serial()}>
          "Continue the serial"
        </button>
      }
      if game.corner.tale.beats.is_empty() and not game.corner.is_over { <SerialButton/> }
    }
  </div>
}

pub view SerialButton() {
  <button class="small" on.click={ask_to_start()}>"Tell it as a serial"</button>
}

action ask_to_start() {
  skip if running

  if game.unfinished_serial is some(left) {
    title = left.book.script().title
    detail = "You're on night {left.run.night()} of {title}, and only one serial is kept."
    is_sure = await dialog.confirm(
      "Replace your unfinished serial?",
      detail: detail,
      accept: "Replace it",
      decline: "Keep it",
      is_destructive: true,
    )

    if not is_sure { return }
  }

  game.start_serial()
}
