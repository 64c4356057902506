// The list of everyone who has stopped, and a closer look at one of them.
import icons { Icon }
import ../game
import ../rules/listener { Listener, most_curiosity }
import ../words/commentary
import ../words/hearsay
import ./sign { Sign }

pub view ListenerList() {
  live crowd = game.corner.crowd
  live ids = List.filled_by(@crowd.size, id => id)

  <Group title="Here now" ids={@ids.filter(id => not game.corner.has_gone_home(id))}/>
  <Group title="Gone home, with a story" ids={@ids.filter(id => game.corner.has_gone_home(id))}/>
}

view Group(title: Str, ids: List<Int>) {
  if ids.is_empty() { return }
  <h2 class="group">{title}</h2>
  <ul class="people">
    for id in ids {
      listener = game.corner.crowd.get(id) else continue
      <li>
        <button class="plain" aria-label={listener.person.name} on.click={game.select(id)}>
          <span class="name">{listener.person.name}</span>
          for thread in listener.waiting_for() { <Sign thread={thread}/> }
          <small>{commentary.money(game.corner, id)}</small>
        </button>
      </li>
    }
  </ul>
}

pub view ListenerCard(id: Int) {
  listener = game.corner.crowd.get(id) else return
  person = listener.person

  <article class="listener">
    <header>
      <div>
        <h2>{person.name}</h2>
        <small>"A {person.trade.label}, and a fan of {person.fancy.label.lower_ascii()}"</small>
      </div>
      <button
        class="ghost icon"
        aria-label="Next listener"
        on.click={game.select((id + 1) % game.corner.crowd.size)}
      >
        <Icon name={icons.chevron_right}/>
      </button>
      <button class="ghost icon" aria-label="Back to everyone" on.click={game.select(none)}>
        <Icon name={icons.x}/>
      </button>
    </header>
    <Attendance listener={listener}/>
    <p class="summary">{commentary.visit(game.corner, id)}</p>
    if game.corner.has_gone_home(id) {
      <Story listener={listener}/>
    } else {
      <Mind listener={listener}/>
    }
  </article>
}

// There's a mark for each beat of the tale, which is lit if they heard it.
view Attendance(listener: Listener) {
  <div class="attendance" aria-hidden="true">
    for at, beat in game.corner.tale.beats key at {
      was_heard = listener.missed <= at < listener.missed + listener.heard.size
      <span class.heard={was_heard}>
        if beat.thread() is some(thread) {
          <Sign thread={thread}/>
        } else {
          <Icon name={icons.coins}/>
        }
      </span>
    }
  </div>
}

view Mind(listener: Listener) {
  <dl class="gauges">
    <Gauge label="Curiosity" amount={listener.curiosity} most={most_curiosity}/>
    <Gauge label="Confusion" amount={listener.confusion} most={listener.person.trade.patience}/>
    <Gauge label="Spare time" amount={listener.time_left()} most={listener.person.spare_time}/>
  </dl>
  <small>"They go if confusion fills up, or if either of the others runs out."</small>
  <h3>"Waiting to hear"</h3>
  for thread in listener.waiting_for() {
    <p class="question"><Sign thread={thread}/>{game.script.mystery(thread).question}</p>
  }
  if listener.waiting_for().is_empty() { <p class="question">"Nothing, just now."</p> }
}

view Gauge(label: Str, amount: Int, most: Int) {
  <div>
    <dt>{label}</dt>
    <dd>
      <span class="bar"><span style.width="{100 * amount / most}%"></span></span>
      "{amount} of {most}"
    </dd>
  </div>
}

view Story(listener: Listener) {
  <blockquote class="story">
    <small>"As told {hearsay.audience_of(listener.person.trade)}"</small>
    for i, passage in hearsay.retell(game.script, listener) key i {
      <p>
        if passage.thread is some(thread) { <Sign thread={thread}/> }
        {passage.text}
      </p>
    }
  </blockquote>
}
