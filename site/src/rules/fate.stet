// How the chicks fare at the end of a season, and which year comes next.
import ./brood { Brood, Chick, sips_to_fledge, sips_to_thrive }
import ./season { Season }
import ./year { Year, last_year }

pub table Fate | words: Str {
  stays        | "needs a few more days in the nest"
  fledges      | "wobbles into the air"
  thrives      | "is off like an arrow"
}

pub fn fate_of(chick: Chick) -> Fate {
  fed = chick.fed_in_all()
  if fed >= sips_to_thrive { :thrives } else if fed >= sips_to_fledge { :fledges } else { :stays }
}

// How the lighter chick fares, so both do at least this well. Neither flies before the end.
pub fn outcome_of(season: Season) -> Fate {
  Brood { pip, fig } = season.brood()
  if not season.is_over() { return :stays }
  fate_of(if pip.fed_in_all() < fig.fed_in_all() { pip } else { fig })
}

// The year that's offered for the next brood.
pub fn year_after(season: Season) -> Year {
  claim result
    == if has_fed_both(season, 200) and season.year < 4 { season.year + 1 } else { season.year }

  if outcome_of(season) != :stays and season.year < last_year {
    season.year + 1
  } else {
    season.year
  }
}

pub spec fn has_fed_both(season: Season, sips: Int) -> Bool {
  season.entries.size == 5
    and season.entries.sum(entry => Int(entry.pip)) >= sips
    and season.entries.sum(entry => Int(entry.fig)) >= sips
}

expect [199, 200, 399, 400].map(fed => fate_of(Chick { fed_before: fed }))
  == [:stays, :fledges, :fledges, :thrives]
