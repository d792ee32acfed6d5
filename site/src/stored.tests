// Saves for the page tests to start from. These are the tests' own copy of what a save looks like,
// so that they notice if the game stops reading it.
import json { Json }
import test_tabs { BrowserTab, open_blank_tab }

// A none is left out, as it was before there were years.
pub data SavedDay is Json {
  dockings: Int = 9,
  sipped: Int,
  burned: Int = 50,
  pip: Int,
  fig: Int,
  carried: Int = 15,
  pollinated: List<Int>? = none,
}

data SavedSeason is Json { entries: List<SavedDay>, year: Int? }

// A day on which she burned 50 sips, and sipped just enough for that and these meals.
pub fn day_feeding(pip: Int, fig: Int) -> SavedDay { SavedDay { sipped: pip + fig + 50, pip, fig } }

// A day on which she only burned what she woke with.
pub fn idle_day(burned: Int) -> SavedDay {
  SavedDay { dockings: 0, sipped: 0, burned, pip: 0, fig: 0, carried: 0 }
}

// Year 1's is written as it was before there were years.
pub fn season_of(days: [SavedDay], year: Int = 1) -> Text {
  json.encode(SavedSeason { entries: days, year: if year == 1 { none } else { year } })
}

// `meals` has what Pip and Fig ate on each day.
pub fn saved_season(meals: [(Int, Int)], year: Int = 1) -> Text {
  season_of(meals.map(((pip, fig)) => day_feeding(pip, fig)), year: year)
}

pub fn open_with(key: Str, saved: Str) -> BrowserTab {
  tab = open_blank_tab()
  tab.store(:local, key, saved)
  tab.visit("/")
  tab
}

pub fn open_saved(meals: [(Int, Int)], year: Int = 1) -> BrowserTab {
  open_with("season", saved_season(meals, year: year))
}

// Opens the ending of a season that left her carrying 55 sips.
pub fn open_ending() -> BrowserTab {
  last = SavedDay { sipped: 120, pip: 15, fig: 15, carried: 55 }
  open_with("season", season_of([90, 90, 60, 50].map(meal => day_feeding(meal, meal)) + [last]))
}
