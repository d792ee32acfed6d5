import test_tabs { BrowserTab, css, open_tab }
import ./player { idle_until_dusk, start_over, text_of, year_button }
import ./stored { open_saved, saved_season }

with test_tabs

fn years(tab: BrowserTab) -> Text { text_of(tab, "#years label") }

fn chosen(tab: BrowserTab) -> Text { text_of(tab, "#years label:has(:checked) b") }

fn marked(tab: BrowserTab) -> Text { text_of(tab, "#years label:has(.star) b") }

// Takes up a season whose first four days fed the chicks this much, and idles through its last.
fn finish_year(tab: BrowserTab, year: Int, pip: Int, fig: Int) {
  tab.store(:local, "season", saved_season([(pip, fig), (0, 0), (0, 0), (0, 0)], year: year))
  idle_until_dusk(tab)
  tab.click("Sleep until dawn")
  tab.click("Raise another brood")
}

test "the years open one by one, and all that she has earned stands after starting over" {
  set_time_limit(8m)
  tab = open_tab("/")
  expect [1, 2, 3, 4].filter(year => tab.is_enabled(year_button(year))) == [1]

  finish_year(tab, 1, 200, 199)
  expect years(tab) == "Year 1 Best 399 | Year 2 Locked | Year 3 Locked | Year 4 Locked"
  expect chosen(tab) == "Year 1"

  finish_year(tab, 1, 200, 200)
  expect years(tab) == "Year 1 Best 400 | Year 2 Best 0 | Year 3 Locked | Year 4 Locked"
  expect (chosen(tab), marked(tab)) == ("Year 2", "")

  finish_year(tab, 2, 400, 400)
  earned = "Year 1 Best 400 | Year 2 Best 800 | Year 3 Best 0 | Year 4 Locked"
  expect (years(tab), chosen(tab), marked(tab)) == (earned, "Year 3", "Year 2")

  tab.click(year_button(1))
  start_over(tab)
  tab.reload()
  expect (years(tab), chosen(tab), marked(tab)) == (earned, "Year 1", "Year 2")
  expect [1, 2, 3, 4].filter(year => tab.is_enabled(year_button(year))) == [1, 2, 3]
}

test "an old save's days and best are year 1's, and a best alone opens nothing" {
  set_time_limit(3m)
  tab = open_saved([(90, 90), (90, 90), (90, 90)])
  tab.store(:local, "best", "900")
  tab.reload()
  expect text_of(tab, "#year, h1") == "Year 1 | Day 4 of 5" and years(tab) == ""
  start_over(tab)
  expect years(tab) == "Year 1 Best 900 | Year 2 Locked | Year 3 Locked | Year 4 Locked"
}

test "an old save in which both fledged opens year 2 for good" {
  set_time_limit(3m)
  tab = open_saved(List.filled(5, (86, 42)))
  expect text_of(tab, "#year, h1") == "Year 1 | An empty nest"

  // A tab that still runs the old game may start over first.
  if each(false, true) { tab.store(:local, "season", saved_season([])) }
  tab.click("Raise another brood")
  expect chosen(tab) == "Year 2"
  tab.click(year_button(1))
  tab.reload()
  expect years(tab) == "Year 1 Best 640 | Year 2 Best 0 | Year 3 Locked | Year 4 Locked"
  expect (chosen(tab), marked(tab)) == ("Year 1", "")
}

test "an old save's ending only has to be seen for its records to be kept" {
  set_time_limit(3m)
  open_saved(List.filled(5, (80, 80))).close()
  tab = open_saved([])
  expect years(tab) == "Year 1 Best 800 | Year 2 Best 0 | Year 3 Locked | Year 4 Locked"
  expect marked(tab) == "Year 1"
}

test "starting over in a tab that never heard of another's seasons loses none of their records" {
  set_time_limit(3m)
  tab = open_tab("/")
  theirs = `{"last_open":3,"standings":[{"best":500},{"best":810,"has_mark":true},{},{}]}`
  tab.store(:local, "records", theirs, is_heard: false)
  tab.store(:local, "season", saved_season(List.filled(5, (41, 40)), year: 3), is_heard: false)
  start_over(tab)
  tab.reload()
  expect years(tab) == "Year 1 Best 500 | Year 2 Best 810 | Year 3 Best 405 | Year 4 Best 0"
  expect (chosen(tab), marked(tab)) == ("Year 1", "Year 2")
}

test "with no room to save, a year that she has opened stays open in that tab" {
  set_time_limit(5m)
  tab = open_saved(List.filled(4, (50, 50)))
  tab.set_storage_full(true)
  idle_until_dusk(tab)
  for target in ["Sleep until dawn", "Raise another brood", year_button(1)] { tab.click(target) }
  start_over(tab)
  expect years(tab) == "Year 1 Best 400 | Year 2 Best 0 | Year 3 Locked | Year 4 Locked"
}

test "each tab's choice of year outlasts a reload, and a new tab has the latest" {
  set_time_limit(3m)
  tabs = [open_saved([], year: 4), open_tab("/")]
  tabs[0].click(year_button(2))
  tabs[1].click(year_button(3))
  for tab in tabs { tab.reload() }
  expect [tabs[0], tabs[1], open_tab("/")].map(tab => chosen(tab)) == ["Year 2", "Year 3", "Year 3"]
}

test "choosing a year doesn't erase a day that another tab has just saved" {
  set_time_limit(3m)
  tab = open_saved([], year: 2)
  tab.store(:local, "season", saved_season([(40, 30)], year: 2), is_heard: false)
  tab.click(year_button(1))
  expect text_of(tab, "#year, h1") == "Year 2 | Day 2 of 5"
  tab.reload()
  expect text_of(tab, "#year, h1") == "Year 2 | Day 2 of 5"
}

test "a tab on day 1's card keeps its choice when another starts over, and its day is saved" {
  set_time_limit(5m)
  (tab, other) = (open_saved([], year: 4), open_tab("/"))
  tab.click(year_button(2))
  start_over(other)
  other.close()
  expect chosen(tab) == "Year 2"
  idle_until_dusk(tab)
  expect text_of(open_tab("/"), "#year, h1") == "Year 2 | Day 2 of 5"
}
