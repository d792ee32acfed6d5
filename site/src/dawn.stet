// The card that opens each day.
import ./card { Card }
import ./game
import ./paint/badges { BadgeIcon }
import ./rules/season { day_count }
import ./rules/year { drought_in, is_dry }
import ./this_tab
import ./years { Years }

table news(day: Int) -> Str {
  1    => "Ease her bill into swaying flowers, and bring the nectar home before hovering burns it. Pip and Fig have five days to grow strong enough to fly."
  2    => "The fuchsias have opened overhead. They curve upward, and the least puff from her wings sets them swinging."
  3    => "Columbines are out. Their long spurs hook upward and hold plenty, but they’re slow to refill."
  4    => "A heliconia has opened at each end of the garden. It’s the richest flower, and the tightest curve: up, over and down."
  else => "It’s the last day, and the wind is up. Every blossom is dancing, so make each docking count."
}

pub view DawnCard() {
  live number = game.today.number
  live has_pollen = is_dry(this_tab.season.year)
  live pollinated = this_tab.season.pollinated_yesterday().size
  live heading = if @number == 1 {
    "Hovering for Two Chicks"
  } else {
    "Day {@number} of {day_count}"
  }

  <Card heading={@heading}>
    if @number == 1 { <Years/> }
    if @has_pollen and @number > 1 {
      <p id="yesterday">
        <b>"Yesterday she pollinated {@pollinated.with_noun("flower", "flowers")}."</b>
      </p>
    }
    if @has_pollen and @number == 1 {
      <AboutPollen/>
    } else {
      <p>{news(@number)}</p>
      if @number == 1 { <Instructions/> }
    }
    if @number == 1 {
      <small class="muted">
        "Fledge both chicks to open the next year. If both fly strongly, the year gets a star."
      </small>
    }
    view footer() {
      <button class="primary" autofocus on.click={game.take_off()}>"Take wing"</button>
    }
  </Card>
}

view AboutPollen() {
  <p id="drought">
    "In this drought, flowers take {drought_in(this_tab.season.year)} times as long to refill, and are only a quarter full each morning, unless she pollinates them."
  </p>
  <ul class="instructions">
    <li><b>"Each sip dusts her"</b>" with that flower’s pollen, in place of what she had."</li>
    <li>
      <BadgeIcon badge={:ready}/>
      <b>"Sip next from another of its kind"</b>
      ", marked with a diamond, to pollinate that one."
    </li>
    <li>
      <BadgeIcon badge={:pollinated}/>
      <b>"A pollinated flower"</b>
      " gets a check. It refills twice as fast until dusk, and is full at dawn."
    </li>
  </ul>
}

pub view Instructions() {
  <ul class="instructions">
    <li class="for-mouse">
      <b>"Point"</b>
      " where her bill should go, or use the "
      <b>"arrow keys"</b>
      ": tap to nudge, hold to dart."
    </li>
    <li class="for-touch">
      <b>"Slide a thumb"</b>" anywhere to steer: a little to nudge, all the way to dart."
    </li>
    <li><b>"Go in by a flower’s mouth"</b>", and follow its curve as the nectar sinks."</li>
    <li><b>"Hover over the chicks"</b>" to feed them."</li>
  </ul>
}
