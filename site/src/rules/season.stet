// The five days from hatching to fledging, and the account of each.
import json { Json }
import ./brood { Brood, Chick }
import ./day { Day }
import ./flower { Flower }
import ./ledger { Ledger, Load }
import ./species { supply_of }
import ./year { Year }

pub const day_count = 5

// What she's carrying on the first morning.
pub const first_breakfast = 15

// What's remembered of a day. `pip` and `fig` are the sips that each was fed, and `pollinated` has
// the positions of the flowers that were.
pub data Entry {
  dockings: u16,
  sipped: u16,
  burned: u16,
  pip: u16,
  fig: u16,
  carried: Load,
  pollinated: List<Int> = [],
}

Entry is Json

pub fn Entry.fed(self) -> Int { Int(@pip) + @fig }

// A season that was saved before there were years is year 1's.
pub type Season { pub readonly entries: List<Entry>, pub readonly year: Year = 1 }
  claim @entries.size <= day_count
  // The totals agree over the whole season, so nothing is lost or gained overnight.
  claim first_breakfast + @entries.sum(gain) == left_over(@entries)
  // They agree for each day too. A saved season that breaks any of these isn't loaded.
  claim every i, entry in @entries { left_over(@entries[..i]) + gain(entry) == entry.carried }
  // A day that has been recorded is never changed or moved to another year.
  claim every method { keeps_days(old self, self) }

pub Season is Json

fn gain(entry: Entry) -> Int { Int(entry.sipped) - entry.burned - entry.pip - entry.fig }

fn left_over(entries: [Entry]) -> Load { entries.last()?.carried else first_breakfast }

pub fn Season.new(year: Year = 1) -> Season { Season { entries: [], year } }

pub fn Season.is_over(self) -> Bool { @entries.size == day_count }

pub fn Season.brood(self) -> Brood {
  Brood {
    pip: Chick { fed_before: @entries.sum(entry => Int(entry.pip)) },
    fig: Chick { fed_before: @entries.sum(entry => Int(entry.fig)) },
  }
}

pub fn Season.fed(self) -> Int { @entries.sum(entry => entry.fed()) }

pub fn Season.pollinated_yesterday(self) -> List<Int> { @entries.last()?.pollinated else [] }

// The account of all the days so far, from the first dawn.
pub fn Season.ledger(self) -> Ledger {
  claim result.at_dawn == first_breakfast and result.carried == left_over(@entries)
  claim result.sipped == @entries.sum(entry => Int(entry.sipped))
  claim result.burned == @entries.sum(entry => Int(entry.burned))

  sipped = @entries.sum(entry => Int(entry.sipped))
  burned = @entries.sum(entry => Int(entry.burned))
  Ledger.of_totals(first_breakfast, sipped, burned, @fed(), left_over(@entries))
}

pub fn Season.next_morning(self) -> Day {
  // She wakes with all that's unspent, and each chick keeps its own meals.
  claim result.number == @entries.size + 1 and result.elapsed_ms == 0
  claim result.ledger.carried == result.ledger.at_dawn == first_breakfast + @entries.sum(gain)
  claim result.brood.pip.fed_before == @entries.sum(entry => Int(entry.pip))
  claim result.brood.fig.fed_before == @entries.sum(entry => Int(entry.fig))

  // She wakes clean, among unpollinated flowers that hold just what yesterday earned them.
  claim result.world.year == @year and result.world.pollen is none
  claim every i, flower in result.world.flowers {
    not flower.is_pollinated and flower.nectar == nectar_at_dawn(self, i, flower)
  }

  Day(
    @entries.size + 1,
    left_over(@entries),
    @brood(),
    year: @year,
    pollinated_yesterday: @pollinated_yesterday(),
  )
}

pub fn Season.is_due(self, day: Day) -> Bool {
  not @is_over()
    and day.world.year == @year
    and day.number == @entries.size + 1
    and day.ledger.at_dawn == left_over(@entries)
}

// A day that doesn't follow on from the last is ignored, so none is counted twice or in another
// year.
pub fn Season.record(edit self, day: Day) {
  claim @fed() == old @fed() + (if old @is_due(day) { day.ledger.fed } else { 0 })

  // This doesn't call is_due, so that a slip there can't lose a day or count one twice.
  spec follows_on = day.number == old @entries.size + 1
    and day.number <= day_count
    and day.world.year == old @year
    and day.ledger.at_dawn == first_breakfast + old @entries.sum(gain)
  claim if not follows_on { identical(self, old self) }
  claim if follows_on { adds_day(old self, self, day) }

  if not @is_due(day) { return }
  @entries.push(Entry {
    dockings: u16(day.route.dockings().size),
    sipped: u16(day.ledger.sipped),
    burned: u16(day.ledger.burned),
    pip: u16(day.brood.pip.fed_today),
    fig: u16(day.brood.fig.fed_today),
    carried: day.ledger.carried,
    pollinated: day.world.pollinated(),
  })
}

pub fn Season.without_last_day(self) -> Season {
  require not @entries.is_empty()

  Season { ..self, entries: @entries[..@entries.size - 1] }
}

// Whether this has all of the other's days, in the same year. With no days, any year will do.
pub fn Season.goes_on_from(self, earlier: Season) -> Bool {
  earlier.entries.is_empty() or (@year == earlier.year and @entries.starts_with(earlier.entries))
}

pub fn Season.has_same_days_as(self, other: Season) -> Bool {
  @entries.size == other.entries.size and @goes_on_from(other)
}

// The rest of this file is for the claims.

spec fn nectar_at_dawn(season: Season, index: Int, flower: Flower) -> Int {
  supply = supply_of(flower.species)
  if season.year == 1 or supply.opens_on_day == season.entries.size + 1 { return supply.capacity }
  was_pollinated = season.entries.last() is some(yesterday) and yesterday.pollinated.has(index)
  if was_pollinated { supply.capacity } else { supply.capacity / 4 }
}

// The later season is the earlier one with just this day added.
pub spec fn adds_day(before: Season, after: Season, day: Day) -> Bool {
  after.year == before.year
    and after.entries.last() is some(entry)
    and after.entries == before.entries + [entry]
    and is_record_of(entry, day)
}

spec fn is_record_of(entry: Entry, day: Day) -> Bool {
  entry.dockings == day.route.stops.count(stop => stop.site is :flower(_))
    and entry.sipped == day.ledger.sipped
    and entry.burned == day.ledger.burned
    and entry.carried == day.ledger.carried
    and entry.pip == day.brood.pip.fed_today
    and entry.fig == day.brood.fig.fed_today
    and entry.pollinated.size == day.world.flowers.count(flower => flower.is_pollinated)
    and every i, flower in day.world.flowers { entry.pollinated.has(i) == flower.is_pollinated }
}

pub spec fn keeps_days(before: Season, after: Season) -> Bool {
  every i, entry in before.entries { after.entries.get(i) == entry and after.year == before.year }
}
