import json
import ./season { Entry }

// A season in which the chicks had all of their meals on the first day.
fn season_of(year: Year, pip: u16, fig: u16, days: Int = 5) -> Season {
  var entries =
    List.filled(5, Entry { dockings: 0, sipped: 0, burned: 0, pip: 0, fig: 0, carried: 15 })
  entries[0] = Entry { ..entries[0], sipped: pip + fig, pip, fig }
  json.decode<Season>(json.fill(`{"year":?,"entries":?}`, year, entries[..days]))
}

fn open_years(records: Records) -> List<Int> { [1, 2, 3, 4].filter(year => records.is_open(year)) }

test "a year opens once both have fledged, and each keeps its own best and star" {
  var records = Records()
  records.note(season_of(1, 200, 199))
  expect open_years(records) == [1] and records.standing(1) == Standing { best: 399 }
  records.note(season_of(1, 200, 200))
  expect open_years(records) == [1, 2]
  records.note(season_of(2, 400, 400))
  records.note(Season())
  expect open_years(records) == [1, 2, 3]
  expect records.standing(1) == Standing { best: 400 }
  expect records.standing(2) == Standing { best: 800, has_star: true }
}

test "the next brood is offered the next year only if both fledged, and there is one" {
  expect [1, 2, 3, 4].map(year => Int(year_after(season_of(year, 200, 200)))) == [2, 3, 4, 4]
  expect year_after(season_of(2, 199, 480)) == year_after(season_of(2, 480, 199)) == 2
  expect year_after(season_of(2, 400, 400, days: 4)) == 2
}

data Played { year: Year, pip: u8, fig: u8, is_finished: Bool, is_in_other_tab: Bool }

fn sips(choice: u8) -> u16 { u16([199, 200, 399, 400][choice % 4]) }

test "two tabs' records merge into what a list of all their seasons says" (all: List<Played>) {
  var ours = Records(), theirs = Records()
  for played in all {
    days = if played.is_finished { 5 } else { 4 }
    season = season_of(played.year, sips(played.pip), sips(played.fig), days: days)
    if played.is_in_other_tab { theirs.note(season) } else { ours.note(season) }
  }

  ours.merge(json.decode<Records>(json.encode(theirs)))
  finished = all.filter(played => played.is_finished)
  for year in 1..=4 {
    own = finished.filter(played => played.year == year)
    expect ours.standing(year).best
      == (own.map(played => Int(sips(played.pip) + sips(played.fig))).max() else 0)
    expect ours.standing(year).has_star
      == own.any(played => sips(played.pip) == 400 and sips(played.fig) == 400)
    is_earned = finished.any(
      played => played.year == year - 1 and sips(played.pip) >= 200 and sips(played.fig) >= 200
    )
    expect ours.is_open(year) == (year == 1 or is_earned or all.any(played => played.year >= year))
  }
}
