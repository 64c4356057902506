import icons { Icon }
import ../game
import ../rules/corner { Format, ring_size }
import ../rules/listener { parting_gift }
import ./sign { Sign, Star }

pub view Guide() {
  <p class="lead">
    "You have {game.corner.format.beats} beats "
    if game.is_serial { "a night " }
    "to earn your supper. "
    "People keep arriving, and each knows only what they've heard."
  </p>
  if game.is_serial { <SerialRules/> }
  <dl>
    <dt>"Open"</dt>
    <dd>"a mystery to hook everyone here. More than three at once will swamp them."</dd>
    <dt>"Deepen"</dt>
    <dd>"it with a clue. That changes the answer, and raises its worth from 1p to 3p to 6p."</dd>
    <dt>"Recap"</dt>
    <dd>"it for latecomers, and bore the rest."</dd>
    <dt>"Resolve"</dt>
    <dd>"it to thrill those who heard the question. The others are baffled, and give less."</dd>
    <dt>"Pass the hat"</dt>
    <dd>
      "once you have a ring of {ring_size}. It takes a beat, and each person pays only once. "
      "Whoever has their answer and leaves before paying tosses in {parting_gift}p, ring or no "
      "ring. Other leavers pay nothing."
    </dd>
  </dl>
  <ul>
    <li><Sign thread={:ghost}/>"An answer they're waiting for."</li>
    <li><span class="mark idle">"…"</span>"Waiting for nothing, so they'll drift off."</li>
    <li><span class="mark">"?"</span>"Confused. Too much, and they go."</li>
    <li>
      <span class="mark"><Icon name={icons.hourglass}/></span>"Has to leave within two beats."
    </li>
    <li>
      <span class="scarf"></span>"A scarf's color marks a fan, who pays double for that mystery."
    </li>
  </ul>
  <p>"Tap anyone to see what they know."</p>
  if not game.is_serial { <SerialRules/> }
}

view SerialRules() {
  <section class="serial" aria-label="A serial">
    <p>
      <b>"A serial"</b>
      " is one tale over {Format.serial.nights} nights of {Format.serial.beats} beats, "
      "or until all five mysteries are resolved. Each night has its own hat, and you're judged by "
      "the leanest. This browser keeps one serial, so you can leave it and continue later."
    </p>
    <p>
      <Star/>
      <b>"A regular"</b>
      " comes back because they're still waiting for an answer, and either ran out of time or "
      "stayed for the bow. They stop at the same point each night, and remember all that they've "
      "heard. Those who've paid still come and count in the ring, but nobody pays twice."
    </p>
  </section>
}
