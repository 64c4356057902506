// The panel beside the street.
import widgets/tabs
import ../double_click
import ../game { Pane }
import ../words/narration
import ./guide { Guide }
import ./listeners { ListenerCard, ListenerList }
import ./sign { Sign }

pub view Sidebar() {
  <aside id="sidebar" class={double_click.let_off} tabindex="-1">
    <tabs.Tabs
      id="panes"
      aria-label="Beside the street"
      items={Pane.all}
      selected={game.pane}
      on.select={game.show_pane(value)}
    >
      view label(pane) { {pane.label} }
    </tabs.Tabs>
    <tabs.Panel id="panes" class="pane" key={(game.pane, game.selected is none)}>
      match game.pane {
        :guide => <Guide/>
        :crowd => if game.selected is some(id) { <ListenerCard id={id}/> } else { <ListenerList/> }
        :tale => <Transcript/>
      }
    </tabs.Panel>
  </aside>
}

view Transcript() {
  <h2>{game.script.title}</h2>
  <p class="prologue">{game.script.prologue}</p>
  for earlier, night in game.run.nights() key earlier {
    if game.is_serial { <h3>"Night {earlier + 1}"</h3> }
    <ol class="transcript">
      for at in night.told_earlier..night.tale.beats.size {
        <li>
          if night.tale.beats[at].thread() is some(thread) { <Sign thread={thread}/> }
          <p>{narration.line(game.script, night.tale.beats[..at + 1])}</p>
        </li>
      }
    </ol>
  }
}
