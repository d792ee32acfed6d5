// What the browser keeps, and what happens when it can't.
import test_tabs { role }
import ./player {
  chosen_year, fly_again, idle_until_dusk, starred_years, start_over, take_wing, text_of,
  year_button, years_shown,
}
import ./stored { open_saved, open_with, saved_season }

with test_tabs

test "the saved season counts flying again and starting over, under the names that it always had" {
  set_time_limit(5m)
  tab = open_saved([(40, 30)], year: 2)
  idle_until_dusk(tab)
  fly_again(tab)
  day_1 = `{"dockings":9,"sipped":120,"burned":50,"pip":40,"fig":30,"carried":15,"pollinated":[]}`
  expect tab.stored(:local, "season")
    == `{"entries":[` + day_1 + `],"year":2,"has_gone_back":true,"restarts":0,"times_gone_back":1}`

  start_over(tab)
  expect tab.stored(:local, "season")
    == `{"entries":[],"year":2,"has_gone_back":false,"restarts":1,"times_gone_back":0}`
}

test "an old save's days and best are year 1's, and a best alone opens nothing" {
  set_time_limit(3m)
  tab = open_saved([(90, 90), (90, 90), (90, 90)])
  tab.store(:local, "best", "900")
  tab.reload()
  expect text_of(tab, "#year, h1") == "Year 1 | Day 4 of 5" and years_shown(tab) == ""
  start_over(tab)
  expect years_shown(tab) == "Year 1 Best 900 | Year 2 Locked | Year 3 Locked | Year 4 Locked"
}

test "an old save in which both fledged opens year 2 for good" {
  set_time_limit(3m)
  tab = open_saved(List.filled(5, (86, 42)))
  expect text_of(tab, "#year, h1") == "Year 1 | An empty nest"

  // A tab that still runs the old game may start over first.
  if each(false, true) { tab.store(:local, "season", saved_season([])) }
  tab.click("Raise another brood")
  expect chosen_year(tab) == "Year 2"
  tab.click(year_button(1))
  tab.reload()
  expect years_shown(tab) == "Year 1 Best 640 | Year 2 Best 0 | Year 3 Locked | Year 4 Locked"
  expect (chosen_year(tab), starred_years(tab)) == ("Year 1", "")
}

test "an old save's ending only has to be seen for its records to be kept" {
  set_time_limit(3m)
  open_saved(List.filled(5, (80, 80))).close()
  tab = open_saved([])
  expect years_shown(tab) == "Year 1 Best 800 | Year 2 Best 0 | Year 3 Locked | Year 4 Locked"
  expect starred_years(tab) == "Year 1"
}

test "a saved season that can't be read starts afresh" {
  set_time_limit(3m)
  tab = open_with("season", `{"entries":[{"sipped":-1}]}`)
  take_wing(tab)
  expect tab.texts(role(:timer)) == ["Day 1 · dusk in 1:18"]
}

test "with no room to save, she can still start over and play on" {
  set_time_limit(5m)
  tab = open_saved([(40, 30), (50, 45), (60, 55)])
  tab.set_storage_full(true)
  take_wing(tab)
  tab.click("Pause")
  tab.click("Start the season over")
  tab.click("Start over")
  expect text_of(tab, "h1") == "Hovering for Two Chicks"
  idle_until_dusk(tab)
  tab.click("Sleep until dawn")
  expect text_of(tab, "h1") == "Day 2 of 5"
}

test "with no room to save, a year that she has opened stays open in that tab" {
  set_time_limit(5m)
  tab = open_saved(List.filled(4, (50, 50)))
  tab.set_storage_full(true)
  idle_until_dusk(tab)
  for target in ["Sleep until dawn", "Raise another brood", year_button(1)] { tab.click(target) }
  start_over(tab)
  expect years_shown(tab) == "Year 1 Best 400 | Year 2 Best 0 | Year 3 Locked | Year 4 Locked"
}

test "if storage fills up after choosing to fly again, she still plays on, and saves it all later" {
  set_time_limit(8m)
  tab = open_saved([(40, 30)])
  idle_until_dusk(tab)
  fly_again(tab)
  tab.set_storage_full(true)
  idle_until_dusk(tab)
  tab.hide()
  tab.show()
  tab.click("Sleep until dawn")
  expect text_of(tab, "h1") == "Day 3 of 5"
  tab.set_storage_full(false)
  idle_until_dusk(tab)
  tab.reload()
  expect text_of(tab, "h1") == "Day 4 of 5"
}

test "records that there was no room for at dusk are saved on flying again, if there's room by then" {
  set_time_limit(5m)
  tab = open_saved(List.filled(4, (50, 50)))
  tab.set_storage_full(true)
  idle_until_dusk(tab)
  tab.set_storage_full(false)
  fly_again(tab)
  tab.reload()
  expect text_of(tab, "h1") == "Day 5 of 5"
  start_over(tab)
  expect text_of(tab, "#years label").starts_with("Year 1 Best 400 | Year 2 Best 0 |")
}
