// Each tab plays its own copy of the season, and they all share one that's saved. This file says
// when a tab's copy is out of date, and what such a copy may still do to the saved one.
import format { Flat }
import json { Json }
import ./day { Day }
import ./season { Season, adds_day, keeps_days }
import ./year { Year }

// A copy's days can't show that it's out of date, since there may be none, or they may be just
// alike. So it also counts the two things that drop days.
pub type SeasonCopy {
  days: Flat<Season>,
  // This lasts from choosing to fly a day again until that day is recorded afresh.
  is_flying_again: Bool = false,
  times_started_over: Int = 0,
  // This is 0 in each new season.
  times_flown_again: Int = 0,
}
  // A day that has been recorded is never changed or moved to another year, and is lost only by
  // being flown again.
  claim every method except [fly_again] { keeps_days((old self).season(), @season()) }
  // It never forgets starting over or flying again, so a copy that has missed either stays behind.
  claim every method { is_as_recent(self, old self) }

// A save is one object, with the season's fields and then these.
pub SeasonCopy is Json {
  is_flying_again as "has_gone_back"
  times_started_over as "restarts"
  times_flown_again as "times_gone_back"
}

pub fn SeasonCopy.new(season: Season = Season()) -> SeasonCopy { SeasonCopy { days: Flat(season) } }

pub fn SeasonCopy.season(self) -> read Season { @days.value }

// What another tab has done that leaves this one behind.
pub type Missed = starting_over | flying_again | saved_day

// This is none if the copy is the saved one, or goes on from it. A saved season that's waiting for
// a day to be flown again has no later days, so a copy that has any has the old flight.
pub fn SeasonCopy.missed(self, saved: SeasonCopy) -> Missed? {
  claim (result is none) == may_become(saved, self)
  claim (result == :starting_over) == (@times_started_over < saved.times_started_over)

  if @times_started_over < saved.times_started_over { return :starting_over }

  is_as_new =
    (@times_started_over, @times_flown_again) >= (saved.times_started_over, saved.times_flown_again)
  if saved.is_flying_again {
    if is_as_new and @season().has_same_days_as(saved.season()) { none } else { :flying_again }
  } else {
    if is_as_new and @season().goes_on_from(saved.season()) { none } else { :saved_day }
  }
}

// A season isn't tied to its year until it has a day.
pub fn SeasonCopy.preferring(self, year: Year) -> SeasonCopy {
  if not @season().entries.is_empty() { return self }
  SeasonCopy { ..self, days: Flat(Season(year: year)) }
}

// What a tab has at dawn. One that's behind takes the saved copy, but keeps its choice of year if
// neither has a day.
pub fn SeasonCopy.on_waking(self, saved: SeasonCopy) -> SeasonCopy {
  if @missed(saved) is none { return self }
  if @season().entries.is_empty() { saved.preferring(@season().year) } else { saved }
}

// The new season, which leaves both this copy and the saved one behind.
pub fn SeasonCopy.started_over(self, saved: SeasonCopy, year: Year) -> SeasonCopy {
  claim result.season().entries.is_empty() and result.season().year == year
  claim not result.is_flying_again
  claim result.times_started_over > @times_started_over
  claim result.times_started_over > saved.times_started_over

  times_started_over = max(@times_started_over, saved.times_started_over) + 1
  SeasonCopy { days: Flat(Season(year: year)), times_started_over }
}

pub fn SeasonCopy.record(edit self, day: Day) {
  claim if not old @season().is_due(day) { identical(self, old self) }
  claim if old @season().is_due(day) {
    adds_day((old self).season(), @season(), day) and not @is_flying_again
  }

  if @season().is_due(day) { @is_flying_again = false }
  @days.value.record(day)
}

// In the methods below, `self` is the saved copy, and the other is a tab's.

// Becomes the tab's copy, unless that has missed something. On day 1's card there are no days, so
// this is how a choice of year is saved.
pub fn SeasonCopy.adopt(edit self, other: SeasonCopy) {
  claim @season() == if may_become(old self, other) { other.season() } else { (old self).season() }
  claim @is_flying_again == old @is_flying_again

  if other.missed(self) is none {
    self = SeasonCopy { ..other, is_flying_again: @is_flying_again }
  }
}

// Records a day that was flown from `dawn`. That's refused, and the result is false, if this season
// has gone another way since.
pub fn SeasonCopy.add_flight(edit self, dawn: SeasonCopy, day: Day) -> Bool {
  claim result == (may_become(old self, dawn) or is_waiting_at(old self, dawn))
  claim if not result { identical(self, old self) }
  claim if result and dawn.season().is_due(day) {
    adds_day(dawn.season(), @season(), day) and not @is_flying_again
  }

  // No day comes back from before starting over.
  claim if dawn.times_started_over < old @times_started_over { identical(self, old self) }

  if not @takes_flight_from(dawn) { return false }

  // The tab may have missed the flying again that this is waiting on, and that has to stay counted.
  if not @is_flying_again { @times_flown_again = dawn.times_flown_again }
  @times_started_over = dawn.times_started_over
  @days = dawn.days
  @record(day)
  true
}

// While it's waiting for a day to be flown again, any tab that flies from that dawn is in the race,
// even one that took wing before the wait began.
fn SeasonCopy.takes_flight_from(self, dawn: SeasonCopy) -> Bool {
  match dawn.missed(self) {
    none => true
    some(:flying_again) => dawn.season().has_same_days_as(@season())
    some(:starting_over | :saved_day) => false
  }
}

// Drops the last day that `flown` has, and waits at its dawn. That's refused, and the result is
// false, if `flown` has missed anything.
pub fn SeasonCopy.fly_again(edit self, flown: SeasonCopy) -> Bool {
  spec before = (old self).season()
  spec theirs = flown.season()
  claim result == (theirs.entries.size > 0 and may_become(old self, flown))
  claim if not result { identical(self, old self) }
  claim if result {
    @is_flying_again
      and @season().year == theirs.year
      and theirs.entries.last() is some(last)
      and @season().entries + [last] == theirs.entries
  }

  // No other day is lost, whichever tab saved it.
  claim every i, entry in before.entries {
    (@season().entries.get(i) == entry and @season().year == before.year)
      or (i == theirs.entries.size - 1 and entry == theirs.entries[i])
  }

  // No season comes back from before starting over, and every other tab's copy is left behind.
  claim if flown.times_started_over < old @times_started_over { identical(self, old self) }
  claim if result {
    not is_as_recent(flown, self) and not is_as_recent(old self, self)
  }

  if flown.season().entries.is_empty() or flown.missed(self) is not none { return false }
  self = SeasonCopy {
    ..flown,
    days: Flat(flown.season().without_last_day()),
    is_flying_again: true,
    times_flown_again: flown.times_flown_again + 1,
  }

  true
}

// The rest of this file is for the claims.

// Whatever the flight was, flying again leaves the same morning and the same account as before it.
pub proof fn flying_again_undoes_a_flight(dawn: SeasonCopy, day: Day) {
  claim if dawn.season().is_due(day) and after_flying_again(dawn, day) returns again {
    again.season().entries == dawn.season().entries
      and identical(again.season().next_morning(), dawn.season().next_morning())
      and again.season().ledger() == dawn.season().ledger()
  }
}

// A claim can't call a method that edits.
fn after_flying_again(take saved: SeasonCopy, day: Day) -> SeasonCopy {
  saved.record(day)
  _ = saved.fly_again(copy saved)
  saved
}

spec fn may_become(before: SeasonCopy, after: SeasonCopy) -> Bool {
  keeps_days(before.season(), after.season())
    and is_as_recent(after, before)
    and (not before.is_flying_again or after.season().entries == before.season().entries)
}

spec fn is_waiting_at(saved: SeasonCopy, dawn: SeasonCopy) -> Bool {
  saved.is_flying_again
    and saved.times_started_over == dawn.times_started_over
    and saved.season().entries == dawn.season().entries
    and keeps_days(saved.season(), dawn.season())
}

spec fn is_as_recent(one: SeasonCopy, other: SeasonCopy) -> Bool {
  one.times_started_over > other.times_started_over
    or (one.times_started_over == other.times_started_over
      and one.times_flown_again >= other.times_flown_again)
}
