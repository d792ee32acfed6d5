// The five days from hatching to fledging.
import json { Json }
import ./brood { Brood, Chick }
import ./day { Day }
import ./flower { Flower }
import ./ledger { Ledger, Load }
import ./species { supply_of }
import ./year { Year }

pub const day_count = 5

// What she's carrying on the first morning.
pub const first_breakfast = 15

// What's remembered of a day. `pip` and `fig` are the sips that each was fed, and `pollinated` has
// the positions of the flowers that were.
pub data Entry {
  dockings: u16,
  sipped: u16,
  burned: u16,
  pip: u16,
  fig: u16,
  carried: Load,
  pollinated: List<Int> = [],
}

Entry is Json

pub fn Entry.fed(self) -> Int { Int(@pip) + @fig }

// A season that was saved before there were years is year 1's. It `has_gone_back` from when a
// flight is given up until the next is recorded, so that another tab's copy can't put it back.
pub type Season {
  pub readonly entries: List<Entry>,
  pub readonly year: Year = 1,
  pub readonly has_gone_back: Bool = false,
  // How many seasons were replaced before this one, and how often it has gone back. Its days can't
  // show that a tab's copy is out of date, since there may be none, or they may be just alike.
  pub readonly restarts: Int = 0,
  pub readonly times_gone_back: Int = 0,
}
  claim @entries.size <= day_count
  // The totals agree over the whole season, so nothing is lost or gained overnight.
  claim first_breakfast + @entries.sum(gain) == left_over(@entries)
  // They agree for each day too. A saved season that breaks any of these isn't loaded.
  claim every i, entry in @entries { left_over(@entries[..i]) + gain(entry) == entry.carried }
  // A day that has been recorded is never changed or moved to another year, and is lost only by
  // being given up.
  claim every method except [give_up] { keeps_days(old self, self) }
  // It never forgets starting over or going back, so a copy that has missed either stays behind.
  claim every method { is_as_recent(self, old self) }

pub Season is Json

fn gain(entry: Entry) -> Int { Int(entry.sipped) - entry.burned - entry.pip - entry.fig }

fn left_over(entries: [Entry]) -> Load { entries.last()?.carried else first_breakfast }

pub fn Season.new(year: Year = 1) -> Season { Season { entries: [], year } }

// The season that takes the place of both this one and the one that's saved.
pub fn Season.replacement(self, saved: Season, year: Year) -> Season {
  claim result.entries.is_empty() and result.year == year and not result.has_gone_back
  claim result.restarts > @restarts and result.restarts > saved.restarts

  Season { entries: [], year, restarts: max(@restarts, saved.restarts) + 1, times_gone_back: 0 }
}

pub fn Season.is_replaced_by(self, other: Season) -> Bool { @restarts < other.restarts }

// A season isn't tied to its year until it has a day.
pub fn Season.preferring(self, year: Year) -> Season {
  if @entries.is_empty() { Season { ..self, year } } else { self }
}

// What a tab wakes in once it has been overtaken. One that's still on day 1's card keeps its
// choice.
pub fn Season.giving_way_to(self, saved: Season) -> Season {
  if @entries.is_empty() { saved.preferring(@year) } else { saved }
}

pub fn Season.is_over(self) -> Bool { @entries.size == day_count }

pub fn Season.brood(self) -> Brood {
  Brood {
    pip: Chick { fed_before: @entries.sum(entry => Int(entry.pip)) },
    fig: Chick { fed_before: @entries.sum(entry => Int(entry.fig)) },
  }
}

pub fn Season.fed(self) -> Int { @entries.sum(entry => entry.fed()) }

pub fn Season.pollinated_yesterday(self) -> List<Int> { @entries.last()?.pollinated else [] }

// The account of all the days so far, from the first dawn.
pub fn Season.ledger(self) -> Ledger {
  claim result.at_dawn == first_breakfast and result.carried == left_over(@entries)
  claim result.sipped == @entries.sum(entry => Int(entry.sipped))
  claim result.burned == @entries.sum(entry => Int(entry.burned))

  sipped = @entries.sum(entry => Int(entry.sipped))
  burned = @entries.sum(entry => Int(entry.burned))
  Ledger.of_totals(first_breakfast, sipped, burned, @fed(), left_over(@entries))
}

pub fn Season.next_morning(self) -> Day {
  // She wakes with all that's unspent, and each chick keeps its own meals.
  claim result.number == @entries.size + 1 and result.elapsed_ms == 0
  claim result.ledger.carried == result.ledger.at_dawn == first_breakfast + @entries.sum(gain)
  claim result.brood.pip.fed_before == @entries.sum(entry => Int(entry.pip))
  claim result.brood.fig.fed_before == @entries.sum(entry => Int(entry.fig))

  // She wakes clean, among unpollinated flowers that hold just what yesterday earned them.
  claim result.world.year == @year and result.world.pollen is none
  claim every i, flower in result.world.flowers {
    not flower.is_pollinated and flower.nectar == nectar_at_dawn(self, i, flower)
  }

  Day(
    @entries.size + 1,
    left_over(@entries),
    @brood(),
    year: @year,
    pollinated_yesterday: @pollinated_yesterday(),
  )
}

spec fn nectar_at_dawn(season: Season, index: Int, flower: Flower) -> Int {
  supply = supply_of(flower.species)
  if season.year == 1 or supply.opens_on_day == season.entries.size + 1 { return supply.capacity }
  was_pollinated = season.entries.last() is some(yesterday) and yesterday.pollinated.has(index)
  if was_pollinated { supply.capacity } else { supply.capacity / 4 }
}

fn Season.is_due(self, day: Day) -> Bool {
  not @is_over()
    and day.world.year == @year
    and day.number == @entries.size + 1
    and day.ledger.at_dawn == left_over(@entries)
}

// A day that doesn't follow on from the last is ignored, so none is counted twice or in another
// year.
pub fn Season.record(edit self, day: Day) {
  claim @fed() == old @fed() + (if old @is_due(day) { day.ledger.fed } else { 0 })

  // This doesn't call is_due, so that a slip there can't lose a day or count one twice.
  spec follows_on = day.number == old @entries.size + 1
    and day.number <= day_count
    and day.world.year == old @year
    and day.ledger.at_dawn == first_breakfast + old @entries.sum(gain)
  claim @year == old @year
  claim if not follows_on { identical(self, old self) }
  claim if follows_on {
    @entries.last() is some(entry)
      and @entries == old @entries + [entry]
      and is_record_of(entry, day)
      and not @has_gone_back
  }

  if not @is_due(day) { return }
  @has_gone_back = false
  @entries.push(Entry {
    dockings: u16(day.route.dockings().size),
    sipped: u16(day.ledger.sipped),
    burned: u16(day.ledger.burned),
    pip: u16(day.brood.pip.fed_today),
    fig: u16(day.brood.fig.fed_today),
    carried: day.ledger.carried,
    pollinated: day.world.pollinated(),
  })
}

spec fn is_record_of(entry: Entry, day: Day) -> Bool {
  entry.dockings == day.route.stops.count(stop => stop.site is :flower(_))
    and entry.sipped == day.ledger.sipped
    and entry.burned == day.ledger.burned
    and entry.carried == day.ledger.carried
    and entry.pip == day.brood.pip.fed_today
    and entry.fig == day.brood.fig.fed_today
    and entry.pollinated.size == day.world.flowers.count(flower => flower.is_pollinated)
    and every i, flower in day.world.flowers { entry.pollinated.has(i) == flower.is_pollinated }
}

// A copy is out of date if it has missed starting over or going back, or has more days than a
// season that has just gone back.
pub fn Season.goes_on_from(self, earlier: Season) -> Bool {
  claim result == may_become(earlier, self)

  if (@restarts, @times_gone_back) < (earlier.restarts, earlier.times_gone_back) { return false }
  if earlier.has_gone_back and @entries.size > earlier.entries.size { return false }
  earlier.entries.is_empty() or (@year == earlier.year and @entries.starts_with(earlier.entries))
}

// Adds the other's later days, if it's the same season further on.
pub fn Season.catch_up(edit self, other: Season) {
  claim @entries == if may_become(old self, other) { other.entries } else { old @entries }
  claim @year == if may_become(old self, other) { other.year } else { old @year }
  claim @has_gone_back == old @has_gone_back

  if other.goes_on_from(self) { self = Season { ..other, has_gone_back: @has_gone_back } }
}

// Records a day that was flown from `dawn`. That's refused, and the result is false, if this season
// has gone another way since.
pub fn Season.add_flight(edit self, dawn: Season, day: Day) -> Bool {
  claim result == (may_become(old self, dawn) or has_gone_back_to(old self, dawn))
  claim if not result { identical(self, old self) }
  claim if result and dawn.is_due(day) {
    @year == dawn.year
      and not @has_gone_back
      and @entries.last() is some(entry)
      and @entries == dawn.entries + [entry]
      and is_record_of(entry, day)
  }

  // No day of a season that was replaced comes back.
  claim if dawn.restarts < old @restarts { identical(self, old self) }

  // A tab that was already flying from the dawn that this has gone back to is still in the race.
  start = if @has_gone_back { Season { ..dawn, times_gone_back: @times_gone_back } } else { dawn }
  if not start.goes_on_from(self) { return false }
  @catch_up(start)
  @record(day)
  true
}

// Goes back to the dawn of the last day that `flown` has. That's refused, and the result is false,
// if this season has a day that `flown` doesn't, or has gone back or replaced it since.
pub fn Season.give_up(edit self, flown: Season) -> Bool {
  claim result == (flown.entries.size > 0 and may_become(old self, flown))
  claim if not result { identical(self, old self) }
  claim if result {
    @has_gone_back
      and @year == flown.year
      and flown.entries.last() is some(last)
      and @entries + [last] == flown.entries
  }

  // No other day is lost, whichever tab saved it.
  claim every i, entry in old @entries {
    (@entries.get(i) == entry and @year == old @year)
      or (i == flown.entries.size - 1 and entry == flown.entries[i])
  }

  // No season that was replaced comes back, and going back leaves every other tab's copy behind.
  claim if flown.restarts < old @restarts { identical(self, old self) }
  claim if result {
    not is_as_recent(flown, self) and not is_as_recent(old self, self)
  }

  if flown.entries.is_empty() or not flown.goes_on_from(self) { return false }
  self = Season {
    ..flown,
    entries: flown.entries[..flown.entries.size - 1],
    has_gone_back: true,
    times_gone_back: flown.times_gone_back + 1,
  }

  true
}

// Whatever the flight was, giving it up leaves the same morning and the same account as before it.
pub proof fn going_back_undoes_a_flight(dawn: Season, day: Day) {
  claim if dawn.is_due(day) and after_going_back(dawn, day) returns again {
    again.entries == dawn.entries
      and identical(again.next_morning(), dawn.next_morning())
      and again.ledger() == dawn.ledger()
  }
}

// A claim can't call a method that edits.
fn after_going_back(take season: Season, day: Day) -> Season {
  season.record(day)
  _ = season.give_up(copy season)
  season
}

spec fn may_become(before: Season, after: Season) -> Bool {
  keeps_days(before, after)
    and is_as_recent(after, before)
    and (not before.has_gone_back or after.entries == before.entries)
}

spec fn has_gone_back_to(season: Season, dawn: Season) -> Bool {
  season.has_gone_back
    and season.restarts == dawn.restarts
    and season.entries == dawn.entries
    and keeps_days(season, dawn)
}

spec fn is_as_recent(one: Season, other: Season) -> Bool {
  one.restarts > other.restarts
    or (one.restarts == other.restarts and one.times_gone_back >= other.times_gone_back)
}

spec fn keeps_days(before: Season, after: Season) -> Bool {
  every i, entry in before.entries { after.entries.get(i) == entry and after.year == before.year }
}
