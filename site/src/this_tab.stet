// This tab's season and records, and how they keep in step with what other tabs save.
import ./rules/day { Day }
import ./rules/records { Records }
import ./rules/year { Year }
import ./saves

// A tab plays its own copy of the season, so another tab can't change it in the middle of a day.
var own = saves.last_dawn()

pub live season = @own.season()

// What another tab has done that leaves this one behind.
pub live missed = @own.missed(saves.season_copy)

// All that's been earned, whether or not it has been saved.
pub live records = {
  var all = Records(old_best: saves.old_best)
  all.merge(saves.records)
  all.note(saves.season_copy.season())
  all.note(@season)
  all
}

task remember_year {
  restart on @season.year

  saves.save_year(@season.year)
}

// A season from before there were years has no records, and another tab could start it over.
task record_old_saves {
  run while @records != saves.records

  saves.save_records(@records)
}

// Unlike starting over, this gives way to a day that another tab has just saved.
pub fn choose_year(year: Year) {
  @own = @own.preferring(year)
  saves.save_choice(@own)
}

// A day that can't be saved still counts in this tab until dawn, so a fifth day earns its records.
pub fn record(day: Day) {
  if saves.save_flight(@own, day) { @own = saves.season_copy } else { @own.record(day) }
  if @season.is_over() { saves.save_records(@records) }
}

pub fn wake() { @own = @own.on_waking(saves.season_copy) }

// Returns false, and changes nothing, if another tab has left this one behind.
pub fn fly_again() -> Bool { drop_days(() => saves.save_flying_again(@own)) }

pub fn start_over(year: Year) {
  // Another tab may just have finished the season, or started over itself.
  saves.read_season_again()
  _ = drop_days(() => {
    saves.save_starting_over(@own, year)
    true
  })
}

// `save` drops days from the saved season, or returns false. If storage was too full for the
// records that those days earned, there may be room for them now, and this is their last chance.
fn drop_days(save: fn() -> Bool) -> Bool {
  earned = @records
  if not save() { return false }
  @own = saves.season_copy
  saves.save_records(earned)
  true
}
