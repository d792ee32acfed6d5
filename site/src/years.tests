import test_tabs { BrowserTab, open_tab }
import ./player {
  chosen_year, idle_until_dusk, starred_years, start_over, year_button, years_shown,
}
import ./stored { saved_season }

with test_tabs

// Takes up a season whose first four days fed the chicks this much, and idles through its last.
fn finish_year(tab: BrowserTab, year: Int, pip: Int, fig: Int) {
  tab.store(:local, "season", saved_season([(pip, fig), (0, 0), (0, 0), (0, 0)], year: year))
  idle_until_dusk(tab)
  tab.click("Sleep until dawn")
  tab.click("Raise another brood")
}

test "the years open one by one, and all that she has earned stands after starting over" {
  set_time_limit(8m)
  tab = open_tab("/")
  expect [1, 2, 3, 4].filter(year => tab.is_enabled(year_button(year))) == [1]

  finish_year(tab, 1, 200, 199)
  expect years_shown(tab) == "Year 1 Best 399 | Year 2 Locked | Year 3 Locked | Year 4 Locked"
  expect chosen_year(tab) == "Year 1"

  finish_year(tab, 1, 200, 200)
  expect years_shown(tab) == "Year 1 Best 400 | Year 2 Best 0 | Year 3 Locked | Year 4 Locked"
  expect (chosen_year(tab), starred_years(tab)) == ("Year 2", "")

  finish_year(tab, 2, 400, 400)
  earned = "Year 1 Best 400 | Year 2 Best 800 | Year 3 Best 0 | Year 4 Locked"
  expect (years_shown(tab), chosen_year(tab), starred_years(tab)) == (earned, "Year 3", "Year 2")

  tab.click(year_button(1))
  start_over(tab)
  tab.reload()
  expect (years_shown(tab), chosen_year(tab), starred_years(tab)) == (earned, "Year 1", "Year 2")
  expect [1, 2, 3, 4].filter(year => tab.is_enabled(year_button(year))) == [1, 2, 3]
}
