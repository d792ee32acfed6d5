import json
import ./pilot
import ./season { nectar_of }

fn SeasonCopy.morning(self) -> Day { @season().next_morning() }

fn idled(year: Year, days: Int) -> SeasonCopy {
  var own = SeasonCopy(season: Season(year: year))
  for _ in 0..days { own.record(own.morning()) }
  own
}

fn flown(take own: SeasonCopy, dither_ms: Int) -> SeasonCopy {
  var day = own.morning()
  pilot.play(edit day, dither_ms: dither_ms, pollen_worth: 10)
  own.record(day)
  own
}

test "a day joins only its own year's season, even if the days before it were just alike" {
  (ours, theirs) = (each(1..=4), each(1..=4))
  var recorded = idled(ours, 1), adopted = idled(ours, 1)
  recorded.record(idled(theirs, 1).morning())
  adopted.adopt(idled(theirs, 2))
  expect recorded == adopted == idled(ours, if ours == theirs { 2 } else { 1 })
}

test "a season with no days gives way to any year's" {
  var saved = idled(each(1..=4), 0)
  other = idled(each(1..=4), each(0, 1))
  saved.adopt(other)
  expect saved == other
}

test "each day begins again just as it did, and the season is as if that flight had never been" {
  var again = idled(each(1..=4), 0), straight = copy again
  for days in 1..=5 {
    again = flown(again, 0)
    expect again.fly_again(copy again)
    expect again.morning() == straight.morning()
    expect again.season().ledger() == straight.season().ledger()
    (again, straight) = (flown(again, 3000), flown(straight, 3000))
    expect again == SeasonCopy { ..straight, times_flown_again: days }
  }

  expect again.season().is_over()
}

test "flying again drops only the day that was flown, and never one that another tab has saved" {
  (saved_days, flown_days, saved_year) = (each(0..=5), each(0..=5), each(2, 3))
  var saved = idled(saved_year, saved_days)
  is_ours = saved_days == 0 or (saved_year == 2 and saved_days <= flown_days)
  expect saved.fly_again(idled(2, flown_days)) == (is_ours and flown_days > 0)
  expect (saved.season().year, saved.season().entries.size)
    == if is_ours and flown_days > 0 { (2, flown_days - 1) } else { (saved_year, saved_days) }
}

test "flying again doesn't drop another tab's flight of the same day" {
  theirs = flown(idled(1, 1), 0)
  var saved = copy theirs
  expect not saved.fly_again(idled(1, 2)) and saved == theirs
}

test "a flower that was pollinated only before flying again isn't full at the next dawn" {
  var saved = idled(2, 0)
  var day = saved.morning()
  for index in [pilot.sage_a, pilot.sage_b] { pilot.drain(edit day, index) }
  saved.record(day)

  day = saved.morning()
  for index in [pilot.sage_a, pilot.sage_c] { pilot.drain(edit day, index) }
  saved.record(day)
  expect saved.season().pollinated_yesterday() == [pilot.sage_c]
  expect saved.fly_again(copy saved)

  day = saved.morning()
  expect saved.season().pollinated_yesterday() == [pilot.sage_b]
  expect nectar_of(day) == [4, 4, 4, 3, 12, 3, 22, 22]
  expect day.world.pollen is none and day.world.pollinated() == []
  saved.record(day)
  expect nectar_of(saved.morning())[3..6] == [3, 3, 3]
}

test "another tab's copy can't put back the old flight of a day, but a flight just like it counts" {
  days = each(1..=5)
  (dawn, stale) = (idled(2, days - 1), idled(2, days))
  var saved = copy stale
  expect saved.fly_again(stale)
  saved = json.decode<SeasonCopy>(json.encode(saved))

  // This is what choosing a year on day 1's card does.
  saved.adopt(dawn)
  saved.adopt(stale)
  expect not saved.add_flight(stale, stale.morning())
  expect not saved.fly_again(stale) and saved.season().entries == dawn.season().entries

  expect saved.add_flight(dawn, dawn.morning())
  expect saved == SeasonCopy { ..stale, times_flown_again: 1 }

  // That's not the flight that the other tab has, so it still can't fly on from it or fly it again.
  expect not saved.add_flight(stale, stale.morning()) and not saved.fly_again(stale)
}

test "a flight isn't added to another tab's season, though it follows on by its number and load" {
  (dawn, theirs) = (flown(idled(1, 1), 80_000), flown(flown(SeasonCopy(), 80_000), 80_000))
  var saved = copy theirs
  expect not saved.add_flight(dawn, dawn.morning())
  expect dawn.season().ledger() == theirs.season().ledger() and saved == theirs
}

test "a save from before flying again was counted still opens, and takes that day's flight" {
  entry = `{"dockings":13,"sipped":20,"burned":9,"pip":8,"fig":7,"carried":11,"pollinated":[]}`
  var saved = json.decode<SeasonCopy>("\{\"entries\":[{entry}],\"year\":2,\"has_gone_back\":true}")
  dawn = copy saved
  expect saved.add_flight(dawn, dawn.morning())
  expect saved.season().entries.map(day => day.dockings) == [13, 0]
}
