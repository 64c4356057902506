import icons { Icon }
import widgets/dialog
import ./double_click { GuardedMain }
import ./game
import ./rules/corner { ring_size }
import ./sound
import ./views/billing { Billing }
import ./views/caption { Caption }
import ./views/deck { Deck }
import ./views/ending { Ending }
import ./views/sidebar { Sidebar }
import ./views/theater { Theater }

// On a phone, the buttons that end and begin an evening are a long way below the street.
task return_to_street {
  restart on game.corner.is_over, game.is_serial

  await next_draw()
  Window.scroll_into_view("top")
}

view Page() {
  <GuardedMain
    class="game"
    class.bowed={game.corner.is_over}
    class.over={game.run.is_finished()}
    tabindex="-1"
  >
    <header id="top">
      <h1>"For Those Just Joining Us"</h1>
      <Billing/>
      <Figures/>
      <button
        class="ghost icon {double_click.let_off}"
        aria-label="Sound"
        aria-pressed={sound.is_on}
        on.click={sound.toggle()}
      >
        <Icon name={if sound.is_on { icons.volume_2 } else { icons.volume_x }}/>
      </button>
    </header>
    <section class="stage" aria-label="The street corner">
      <Theater/>
      <Caption/>
    </section>
    // This takes the focus when one of these replaces the other, so Tab goes on from here.
    <div class="choices" tabindex="-1">
      if game.corner.is_over { <Ending/> } else { <Deck/> }
    </div>
    <Sidebar/>
    <dialog.ConfirmDialog/>
  </GuardedMain>
}

view Figures() {
  <dl class="figures">
    <div class.pressing={game.corner.beats_left() <= 3}>
      <dt>"Beats left"</dt>
      <dd>"{game.corner.beats_left()}"</dd>
    </div>
    <div>
      <dt>"Ring"</dt>
      <dd>
        "{game.corner.ring()}"
        if not game.corner.has_ring() { <small>" of {ring_size}"</small> }
      </dd>
    </div>
    <div><dt>"Hat"</dt><dd>"{game.corner.hat}p"</dd></div>
  </dl>
}
