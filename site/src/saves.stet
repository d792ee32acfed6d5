// What the browser keeps of the game, apart from whether it's muted.
//
// Each write has a `save_` function of its own, however short. app.stet's claim lists them as the
// only code that may write to storage, and it lets off all that a listed function does.
import storage
import ./rules/copies { SeasonCopy }
import ./rules/day { Day }
import ./rules/records { Records }
import ./rules/year { Year }

live season_slot = storage.slot("season", SeasonCopy())
live records_slot = storage.slot("records", Records())

// This was the only score before there were years. Nothing writes it now.
live best_slot = storage.slot("best", 0)

// Until a day is saved, two tabs can be in different years, so each has its own.
live year_slot = storage.slot<Year>("year", 1, area: :tab, shows_notice: false)

pub live season_copy = @season_slot.value
pub live records = @records_slot.value
pub live old_best = @best_slot.value

// What a tab has when it's opened or reloaded.
pub fn last_dawn() -> SeasonCopy {
  @season_copy.preferring(@year_slot.found else @season_copy.season().year)
}

pub fn save_year(year: Year) { @year_slot.set(year) }

pub fn save_records(known: Records) { @records_slot.change(it => it.merge(known)) }

pub fn save_choice(chosen: SeasonCopy) { @season_slot.change(it => it.adopt(chosen)) }

// These two return false, and change nothing, if the tab has been left behind.
pub fn save_flight(dawn: SeasonCopy, day: Day) -> Bool {
  @season_slot.change(it => it.add_flight(dawn, day))
}

pub fn save_flying_again(flown: SeasonCopy) -> Bool {
  @season_slot.change(it => it.fly_again(flown))
}

pub fn save_starting_over(own: SeasonCopy, year: Year) {
  @season_slot.set(own.started_over(@season_copy, year))
}

// A slot's `change` works on the newest save, even one that this tab hasn't heard of. Its `set`
// doesn't look, so this has to come before starting over, and before nothing else.
pub fn read_season_again() { @season_slot.read_again() }
