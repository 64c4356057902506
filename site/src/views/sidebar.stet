// The panel beside the street.
import widgets/tabs
import ../game { Pane }
import ../words/narration
import ./guide { Guide }
import ./listeners { ListenerCard, ListenerList }
import ./sign { Sign }

pub view Sidebar() {
  <aside id="sidebar" tabindex="-1">
    <tabs.Tabs
      id="panes"
      aria-label="Beside the street"
      items={Pane.all}
      selected={game.pane}
      on.select={game.show_pane(value)}
    >
      view label(pane) { {pane.label} }
    </tabs.Tabs>
    <tabs.Panel id="panes" class="pane" key={(game.pane, game.selected is none)}>
      match game.pane {
        :guide => <Guide/>
        :crowd => if game.selected is some(id) { <ListenerCard id={id}/> } else { <ListenerList/> }
        :tale => <Transcript/>
      }
    </tabs.Panel>
  </aside>
}

view Transcript() {
  live beats = game.corner.tale.beats

  <h2>{game.script.title}</h2>
  <p class="prologue">{game.script.prologue}</p>
  <ol class="transcript">
    for at, beat in @beats key at {
      <li>
        if beat.thread() is some(thread) { <Sign thread={thread}/> }
        <p>{narration.line(game.script, @beats[..at + 1])}</p>
      </li>
    }
  </ol>
}
