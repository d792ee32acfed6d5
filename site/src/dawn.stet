// The card that opens each day.
import ./game

pub view DawnCard() {
  <section class="story">
    <h1>"Hovering for Two Chicks"</h1>
    <p>
      "Ease your bill into swaying flowers, and bring the nectar home before hovering burns it."
    </p>
    <Instructions/>
    <button class="primary" autofocus on.click={game.take_off()}>"Take wing"</button>
  </section>
}

pub view Instructions() {
  <ul class="instructions">
    <li class="for-mouse">
      <b>"Point"</b>
      " where her bill should go, or use the "
      <b>"arrow keys"</b>
      ": tap to nudge, hold to dart."
    </li>
    <li class="for-touch">
      <b>"Slide a thumb"</b>" anywhere to steer: a little to nudge, all the way to dart."
    </li>
    <li><b>"Go in by a flower’s mouth"</b>", and follow its curve as the nectar sinks."</li>
    <li><b>"Hover over the chicks"</b>" to feed them."</li>
  </ul>
}
