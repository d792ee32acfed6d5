// The card that opens each day.
import ./card { Card }
import ./game
import ./rules/season { day_count }
import ./years { Years }

table news(day: Int) -> Str {
  1    => "Ease her bill into swaying flowers, and bring the nectar home before hovering burns it. Pip and Fig have five days to grow strong enough to fly."
  2    => "The fuchsias have opened overhead. They curve upward, and the least puff from her wings sets them swinging."
  3    => "Columbines are out. Their long spurs hook upward and hold plenty, but they’re slow to refill."
  4    => "A heliconia has opened at each end of the garden. It’s the richest flower, and the tightest curve: up, over and down."
  else => "It’s the last day, and the wind is up. Every blossom is dancing, so make each docking count."
}

pub view DawnCard() {
  live number = game.today.number
  live heading = if @number == 1 {
    "Hovering for Two Chicks"
  } else {
    "Day {@number} of {day_count}"
  }

  <Card heading={@heading}>
    if @number == 1 { <Years/> }
    <p>{news(@number)}</p>
    if @number == 1 { <Instructions/> }
    view footer() {
      <button class="primary" autofocus on.click={game.take_off()}>"Take wing"</button>
    }
  </Card>
}

pub view Instructions() {
  <ul class="instructions">
    <li class="for-mouse">
      <b>"Point"</b>
      " where her bill should go, or use the "
      <b>"arrow keys"</b>
      ": tap to nudge, hold to dart."
    </li>
    <li class="for-touch">
      <b>"Slide a thumb"</b>" anywhere to steer: a little to nudge, all the way to dart."
    </li>
    <li><b>"Go in by a flower’s mouth"</b>", and follow its curve as the nectar sinks."</li>
    <li><b>"Hover over the chicks"</b>" to feed them."</li>
  </ul>
}
