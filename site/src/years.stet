// The choice of a year on day 1's card, with how well each has gone.
import icons { Icon }
import ./game
import ./rules/year { Year, last_year }
import ./this_tab

pub view Years() {
  <fieldset id="years" aria-label="Choose a year">
    for year in 1..=last_year { <Choice year={year}/> }
  </fieldset>
}

view Choice(year: Year) {
  live standing = this_tab.records.standing(year)
  live is_open = this_tab.records.is_open(year)

  <label>
    <input
      type="radio"
      name="year"
      id="year-{year}"
      checked={this_tab.season.year == year}
      disabled={not @is_open}
      on.change={game.choose_year(year)}
    />
    <b>"Year {year} "</b>
    <span>
      if @is_open { "Best {@standing.best}" } else { "Locked" }
    </span>
    if @standing.has_star {
      <span class="star" role="img" aria-label="Both flew strongly" title="Both flew strongly">
        <Icon name={icons.star}/>
      </span>
    }
  </label>
}
