import icons { Icon }
import ../rules/corner { Format, ring_size }
import ./sign { Sign }

pub view Guide() {
  <p class="lead">
    "You have {Format.single.beats} beats to earn your supper. "
    "People keep arriving, and each knows only what they've heard."
  </p>
  <dl>
    <dt>"Open"</dt>
    <dd>"a mystery to hook everyone here. More than three at once will swamp them."</dd>
    <dt>"Deepen"</dt>
    <dd>"it with a clue. That changes the answer, and raises its worth from 1p to 3p to 6p."</dd>
    <dt>"Recap"</dt>
    <dd>"it for latecomers, and bore the rest."</dd>
    <dt>"Resolve"</dt>
    <dd>"it to thrill those who heard the question. The others are baffled, and give less."</dd>
    <dt>"Pass the hat"</dt>
    <dd>
      "once you have a ring of {ring_size}. It takes a beat, and each person pays only once. "
      "People who leave before it comes pay nothing."
    </dd>
  </dl>
  <ul>
    <li><Sign thread={:ghost}/>"An answer they're waiting for."</li>
    <li><span class="mark idle">"…"</span>"Waiting for nothing, so they'll drift off."</li>
    <li><span class="mark">"?"</span>"Confused. Too much, and they go."</li>
    <li>
      <span class="mark"><Icon name={icons.hourglass}/></span>"Has to leave within two beats."
    </li>
    <li>
      <span class="scarf"></span>"A scarf's color marks a fan, who pays double for that mystery."
    </li>
  </ul>
  <p>"Tap anyone to see what they know."</p>
}
