import json
import ./copies { SeasonCopy }
import ./fate { Fate, fate_of }
import ./pilot
import ./plane { point }

fn played(dither_ms: Int, year: Year = 1, pollen_worth: Int = 0) -> Season {
  var season = Season(year: year)
  for _ in 0..day_count {
    var day = season.next_morning()
    pilot.play(edit day, dither_ms: dither_ms, pollen_worth: pollen_worth)
    season.record(day)
  }

  season
}

// The season that the page would open, unless it refuses this save.
fn loaded(saved: Str) -> Season? { json.try_decode<SeasonCopy>(saved)?.season() }

fn reloaded(season: Season) -> Season? { loaded(json.encode(SeasonCopy(season: season))) }

test "how the chicks fare depends on how well she flies" {
  (dither_ms, fate) = each((1000, Fate.thrives), (6000, Fate.fledges), (20_000, Fate.stays))
  season = played(dither_ms)
  expect season.is_over()
  expect fate_of(season.brood().pip) == fate and fate_of(season.brood().fig) == fate
  expect reloaded(season) == season
}

test "in each dry year, a player who minds the pollen gets both chicks flying strongly" {
  brood = played(0, year: each(2..=4), pollen_worth: 10).brood()
  expect fate_of(brood.pip) == :thrives and fate_of(brood.fig) == :thrives
}

test "in the last year, flying just as well isn't enough if she ignores the pollen" {
  brood = played(0, year: 4).brood()
  expect fate_of(brood.pip) == :fledges and fate_of(brood.fig) == :fledges
}

test "her load and the chicks' weight last the night, and a day counts once" {
  var season = Season()
  var day = season.next_morning()
  pilot.play(edit day)
  season.record(day)
  season.record(day)
  morning = season.next_morning()
  expect morning.number == 2 and morning.ledger.carried == day.ledger.carried
  expect morning.brood.pip.grams() == day.brood.pip.grams() > 1.5
  expect morning.brood.fig.grams() == day.brood.fig.grams() > 1.5
}

test "a chick that was fed alone wakes heavier than the other" {
  (across, pip, fig) = each((-40.0, 13, 0), (40.0, 0, 13))
  var season = Season()
  var day = season.next_morning()
  spot = day.world.nest.feeding_spot(day.brood) + point(across, 0)
  day.advance(2000, :toward(spot - point(0, 80)))
  day.advance(78_000, :toward(spot))
  season.record(day)

  brood = season.next_morning().brood
  expect (brood.pip.fed_before, brood.fig.fed_before, season.fed()) == (pip, fig, 13)
  expect max(brood.pip.grams(), brood.fig.grams()).is_near(1.13, 1e-9)
}

test "a day that's out of turn, or that began with the wrong load, isn't recorded" {
  (number, load, recorded) = each((1, 15, 1), (2, 15, 0), (1, 14, 0))
  var season = Season()
  season.record(Day(number, load, season.brood()))
  expect season.entries.size == recorded
}

test "a sixth day isn't recorded" {
  var season = Season()
  for _ in 0..6 { season.record(season.next_morning()) }
  expect season.entries.size == 5
}

fn is_loadable(entries: List<Entry>) -> Bool {
  loaded("\{\"entries\":{json.encode(entries)}}") is not none
}

test "a saved season whose totals don't agree is refused" {
  entry = Entry { dockings: 1, sipped: 20, burned: 9, pip: 8, fig: 7, carried: 11 }
  expect is_loadable([entry]) and not is_loadable([Entry { ..entry, carried: 12 }])
}

test "a saved season is refused if one day feeds sips that only a later day gathers" {
  first = `{"dockings":0,"sipped":0,"burned":0,"pip":400,"fig":0,"carried":15}`
  second = `{"dockings":9,"sipped":400,"burned":0,"pip":0,"fig":0,"carried":15}`
  expect loaded("\{\"entries\":[{first},{second}]}") is none
}

test "a saved season loads just when each of its days adds up" (loads: [Load; 5], moved: u8) {
  var entries = List<Entry>(), at_dawn = 15
  for carried in loads {
    sipped = u16(400 + carried - at_dawn)
    entries.push(Entry { dockings: 9, sipped, burned: 50, pip: 200, fig: 150, carried })
    at_dawn = carried
  }

  expect is_loadable(entries)
  for from in 0..5 {
    for to in 0..5 {
      var damaged = copy entries
      damaged[from].sipped -= moved
      damaged[to].sipped += moved
      expect is_loadable(damaged) == (from == to or moved == 0)
    }

    var miscounted = copy entries
    miscounted[from].carried = moved % 61
    expect is_loadable(miscounted) == (miscounted == entries)
  }
}

pub fn nectar_of(day: Day) -> List<Int> { day.world.flowers.map(flower => Int(flower.nectar)) }

test "in a dry year, only the new flowers and yesterday's pollinated ones are full at dawn" {
  var season = Season(year: each(2..=4))
  var day = season.next_morning()
  expect nectar_of(day) == [16, 16, 16, 12, 12, 12]
  pilot.tour_the_sages(edit day)
  season.record(day)

  day = season.next_morning()
  expect nectar_of(day) == [4, 4, 4, 3, 12, 12, 22, 22]
  expect reloaded(season)?.next_morning() == day
  pilot.go_home(edit day)
  pilot.drain(edit day, pilot.sage_b)
  expect day.ledger.sipped >= 12 and day.world.pollinated() == []
  season.record(day)

  expect nectar_of(season.next_morning()) == [4, 4, 4, 3, 3, 3, 5, 5, 28, 28]
  season.record(season.next_morning())
  expect nectar_of(season.next_morning()) == [4, 4, 4, 3, 3, 3, 5, 5, 7, 7, 38, 38]
  season.record(season.next_morning())
  expect nectar_of(season.next_morning()) == [4, 4, 4, 3, 3, 3, 5, 5, 7, 7, 9, 9]
}

test "an old save is year 1's, where every flower is full at dawn" {
  saved = `{"entries":[{"dockings":1,"sipped":20,"burned":9,"pip":8,"fig":7,"carried":11}]}`
  season = loaded(saved) else panic("an old save opens")
  expect season.year == 1 and nectar_of(season.next_morning()) == [16, 16, 16, 12, 12, 12, 22, 22]
}

test "a saved season is refused if there's no such year" {
  number = each(0..=5)
  expect loaded("\{\"entries\":[],\"year\":{number}}")?.year == Year.of(number)
}
