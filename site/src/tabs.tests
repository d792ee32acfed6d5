// The game in several tabs at once.
import test_tabs { open_tab }
import ./player { make_cheap, start_over, take_wing, text_of, wait_for_dusk, year_button }
import ./stored { open_saved }

with test_tabs

test "a tab at the ending takes up the brood that another raises, and the records are saved" {
  set_time_limit(3m)
  (tab, other) = (open_saved(List.filled(5, (80, 80))), open_tab("/"))
  other.click("Raise another brood")
  expect text_of(tab, "#year, h1") == "Year 2 | Hovering for Two Chicks"
  expect text_of(tab, "#years label").starts_with("Year 1 Best 800 |")
  records = tab.stored(:local, "records") else "nothing"
  expect records.starts_with(
    `{"last_open":2,"standings":[{"best":800,"has_mark":true},{"best":0,"has_mark":false},`
  )
}

test "a fifth day earns its records in both tabs, though the other has started over" {
  set_time_limit(5m)
  (tab, stale) = (open_saved(List.filled(4, (50, 50))), open_tab("/"))
  take_wing(stale)
  start_over(tab)
  make_cheap(tab)
  wait_for_dusk(stale)
  expect text_of(stale, "[role=alert]")
    == "Another tab has started a new season, so this day can’t be kept. She’ll wake in that one."
  stale.click("Sleep until dawn")
  for either in [stale, tab] {
    expect text_of(either, "#year, h1") == "Year 1 | Hovering for Two Chicks"
    expect text_of(either, "#years label").starts_with("Year 1 Best 400 | Year 2 Best 0 |")
  }
}

test "a tab that's reloaded on day 1 keeps its year, though another has started over" {
  set_time_limit(3m)
  (tab, stale) = (open_saved([], year: 4), open_tab("/"))
  stale.click(year_button(2))
  tab.click(year_button(3))
  take_wing(stale)
  start_over(tab)
  stale.reload()
  expect [stale, tab, open_tab("/")].map(any_tab => text_of(any_tab, "#year, h1"))
    == [2, 3, 3].map(year => "Year {year} | Hovering for Two Chicks")
}
