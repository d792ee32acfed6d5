// What outlasts a season: which years are open, and how well each has gone.
import json { Json }
import ./fate { has_fed_both, outcome_of, year_after }
import ./season { Season }
import ./year { Year, last_year }

// `best` is the most sips fed in one season. A year `has_star` once both chicks of one brood have
// flown strongly in it.
pub data Standing { best: Int = 0, has_star: Bool = false }
Standing is Json { has_star as "has_mark" }

pub type Records { last_open: Year, standings: [Standing; last_year] }
  // An open year never closes, and no year's best or star is lost.
  claim every method { keeps_all(old self, self) }

pub Records is Json

// `old_best` is a score from before there were years.
pub fn Records.new(old_best: Int = 0) -> Records {
  Records {
    last_open: 1,
    standings: [Standing { best: old_best }, Standing {}, Standing {}, Standing {}],
  }
}

pub fn Records.is_open(self, year: Year) -> Bool { year <= @last_open }

pub fn Records.standing(self, year: Year) -> Standing { @standings[year - 1] }

pub fn Records.note(edit self, season: Season) {
  // A year opens only when both chicks have fledged in the one before, or a season is already in
  // it.
  claim every year: Year {
    is_earned = year <= season.year or (year == season.year + 1 and has_fed_both(season, 200))
    @is_open(year) == ((old self).is_open(year) or is_earned)
  }

  // A season counts only for its own year, and only once it's finished.
  claim every year: Year {
    was = (old self).standing(year)
    counts = year == season.year and season.entries.size == 5
    @standing(year).best == (if counts { max(was.best, season.fed()) } else { was.best })
      and @standing(year).has_star == (was.has_star or (counts and has_fed_both(season, 400)))
  }

  @last_open = max(@last_open, year_after(season))
  if not season.is_over() { return }
  earned = Standing { best: season.fed(), has_star: outcome_of(season) == :thrives }
  @standings[season.year - 1].raise_to(earned)
}

pub fn Records.merge(edit self, other: Records) {
  claim keeps_all(other, self)

  @last_open = max(@last_open, other.last_open)
  for i, edit standing in @standings { standing.raise_to(other.standings[i]) }
}

fn Standing.raise_to(edit self, other: Standing) {
  @best = max(@best, other.best)
  @has_star = @has_star or other.has_star
}

spec fn keeps_all(before: Records, after: Records) -> Bool {
  every year: Year {
    (not before.is_open(year) or after.is_open(year))
      and after.standing(year).best >= before.standing(year).best
      and (not before.standing(year).has_star or after.standing(year).has_star)
  }
}
