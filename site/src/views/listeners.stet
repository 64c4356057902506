// The list of everyone who has stopped, and a closer look at one of them.
import icons { Icon }
import ../game
import ../rules/corner { Corner }
import ../rules/listener { Listener, most_curiosity }
import ../words/commentary
import ../words/hearsay
import ../words/history
import ./sign { Sign, Star }

pub view ListenerList() {
  live ids = List.filled_by(game.folk.size, id => id).filter(id => not game.coming_back.has(id))

  <Group title="Here now" ids={@ids.filter(id => not game.corner.has_gone_home(id))}/>
  <Group title="Coming back tomorrow" ids={game.coming_back}/>
  <Group title="Gone home, with a story" ids={@ids.filter(id => game.corner.has_gone_home(id))}/>
}

view Group(title: Str, ids: List<Int>) {
  if ids.is_empty() { return }
  <h2 class="group">{title}</h2>
  <ul class="people">
    for id in ids {
      listener = game.folk.get(id) else continue
      <li>
        <button class="plain" aria-label={listener.person.name} on.click={game.select(id)}>
          <span class="name">{listener.person.name}</span>
          if listener.is_regular() { <Star/> }
          for thread in listener.waiting_for() { <Sign thread={thread}/> }
          <small>{commentary.money(game.corner, listener)}</small>
        </button>
      </li>
    }
  </ul>
}

pub view ListenerCard(id: Int) {
  listener = game.folk.get(id) else return
  person = listener.person

  <article class="listener">
    <header>
      <div>
        <h2>{person.name}</h2>
        regular = if listener.is_regular() { " a regular," } else { "" }
        <small>
          "A {person.trade.label},{regular} and a fan of {person.fancy.label.lower_ascii()}"
        </small>
      </div>
      <button
        class="ghost icon"
        aria-label="Next listener"
        on.click={game.select((id + 1) % game.folk.size)}
      >
        <Icon name={icons.chevron_right}/>
      </button>
      <button class="ghost icon" aria-label="Back to everyone" on.click={game.select(none)}>
        <Icon name={icons.x}/>
      </button>
    </header>
    for at, night in game.run.nights() key at {
      <Attendance night={night} name={person.name} number={at + 1}/>
    }
    <p class="summary">
      if game.is_serial {
        {history.of(game.script, game.run, id).join(" ")}
      } else {
        {commentary.visit(game.corner, id)}
      }
    </p>
    if game.corner.has_gone_home(id) {
      <Story listener={listener}/>
    } else {
      <Mind listener={listener}/>
    }
  </article>
}

// There's a mark for each beat of the night, which is lit if they heard it.
view Attendance(night: Corner, name: Str, number: Int) {
  <div class="attendance" aria-hidden="true">
    if game.is_serial { <small>"Night {number}"</small> }
    for at, beat in night.tale.beats[night.told_earlier..] key at {
      was_heard =
        night.listener_named(name) is some(then) and then.missed <= at < then.missed + then.stayed()
      <span class.heard={was_heard}>
        if beat.thread() is some(thread) {
          <Sign thread={thread}/>
        } else {
          <Icon name={icons.coins}/>
        }
      </span>
    }
  </div>
}

view Mind(listener: Listener) {
  <dl class="gauges">
    <Gauge label="Curiosity" amount={listener.curiosity} most={most_curiosity}/>
    <Gauge label="Confusion" amount={listener.confusion} most={listener.person.trade.patience}/>
    <Gauge label="Spare time" amount={listener.time_left()} most={listener.person.spare_time}/>
  </dl>
  <small>"They go if confusion fills up, or if either of the others runs out."</small>
  <h3>"Waiting to hear"</h3>
  for thread in listener.waiting_for() {
    <p class="question"><Sign thread={thread}/>{game.script.mystery(thread).question}</p>
  }
  if listener.waiting_for().is_empty() { <p class="question">"Nothing, just now."</p> }
}

view Gauge(label: Str, amount: Int, most: Int) {
  <div>
    <dt>{label}</dt>
    <dd>
      <span class="bar"><span style.width="{100 * amount / most}%"></span></span>
      "{amount} of {most}"
    </dd>
  </div>
}

view Story(listener: Listener) {
  <blockquote class="story">
    <small>"As told {hearsay.audience_of(listener.person.trade)}"</small>
    for i, passage in hearsay.retell(game.script, listener, outlook: game.run.outlook_for(listener))
        key i {
      <p>
        if passage.thread is some(thread) { <Sign thread={thread}/> }
        {passage.text}
      </p>
    }
  </blockquote>
}
