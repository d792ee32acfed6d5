// The game in several tabs at once. rules/tabs.tests has a model of three that act in any order.
import test_tabs { BrowserTab, css, open_tab, role, wait }
import ./player {
  chosen_year, first_flight, fly_again, hover_over_chicks, idle_until_dusk, make_cheap,
  nectar_shown, sip_from, starred_years, start_over, take_wing, text_of, wait_for_dusk, year_button,
  years_shown,
}
import ./rules/pilot { sage_a, sage_b }
import ./stored { day_feeding, idle_day, open_saved, saved_season, season_of }

with test_tabs

const missed_flying_again =
  "Another tab has given up a flight. The season will go on from that dawn."

const missed_a_day = "Another tab has saved a day. The season will go on from that one."

const missed_starting_over =
  "Another tab has started a new season, so this day can’t be kept. She’ll wake in that one."

// Opens another tab, which is small and slow so that it costs little to leave running.
fn open_another() -> BrowserTab {
  tab = open_tab("/")
  make_cheap(tab)
  tab
}

fn expect_left_behind(tab: BrowserTab, why: Str) {
  expect tab.is_disabled("Fly this day again") and text_of(tab, "[role=alert]") == why
}

fn expect_to_wake(tabs: [BrowserTab], card: Str) {
  for tab in tabs {
    tab.click("Sleep until dawn")
    expect text_of(tab, "#year, h1") == card
  }
}

// Saving a day.

test "finishing day 1 in a forgotten tab doesn't erase the three days that another has saved" {
  set_time_limit(5m)
  tab = open_tab("/")
  take_wing(tab)
  tab.click("Pause")
  open_saved([(40, 30), (50, 45), (60, 55)]).close()
  tab.click("Fly on")
  wait_for_dusk(tab)
  expect tab.has_text(role(:alert), "Another tab has saved a day.")
  tab.click("Sleep until dawn")
  expect text_of(tab, "h1") == "Day 4 of 5"
  tab.reload()
  expect text_of(tab, "h1") == "Day 4 of 5"
}

test "a tab that's waiting at dawn takes up the days that another has saved" {
  set_time_limit(3m)
  tab = open_saved([(40, 30)])
  open_saved([(40, 30), (50, 45)]).close()
  expect text_of(tab, "h1") == "Day 3 of 5"

  // The other tab has started over, and played a day of a new season.
  open_saved([(7, 8)]).close()
  expect text_of(tab, "h1") == "Day 2 of 5"
  take_wing(tab)
  expect text_of(tab, "#chick-pip") == "Pip 1.07 g hunger 31"
}

test "a tab that never heard of another's save doesn't write over it" {
  set_time_limit(5m)
  theirs = `{"entries":[{"dockings":1,"sipped":20,"burned":9,"pip":8,"fig":7,"carried":11}]}`
  tab = open_tab("/")
  take_wing(tab)
  tab.store(:local, "season", theirs, is_heard: false)
  wait_for_dusk(tab)
  expect tab.stored(:local, "season") == theirs
  expect tab.has_text(role(:alert), "Another tab has saved a day.")
}

test "when two tabs fly the same day at once, both go on from the first to reach dusk" {
  set_time_limit(5m)
  first = first_flight()
  hover_over_chicks(first)
  second = first_flight()
  make_cheap(second)
  wait_for_dusk(first)
  expect [first, second].map(tab => tab.has_text(css("footer"), "Another tab")) == [false, true]
  for tab in [first, second] {
    tab.click("Sleep until dawn")
    take_wing(tab)
    expect text_of(tab, "#chick-pip") == "Pip 1.07 g hunger 31"
  }
}

test "when two tabs fly day 1 in different years, both go on in the year that reaches dusk first" {
  set_time_limit(8m)
  first = open_saved([], year: 2)
  take_wing(first)
  for index in [sage_a, sage_b] { sip_from(first, 2, index) }
  second = open_tab("/")
  second.click(year_button(1))
  take_wing(second)
  make_cheap(second)
  wait_for_dusk(first)
  second.resize(1280, 800)
  expect [first, second].map(tab => tab.has_text(css("footer"), "Another tab")) == [false, true]
  for tab in [second, first] {
    tab.click("Sleep until dawn")
    expect text_of(tab, "#year, h1, #yesterday")
      == "Year 2 | Day 2 of 5 | Yesterday she pollinated 1 flower."
    take_wing(tab)
    expect nectar_shown(tab, 2) == "low low low low full low full full"
    tab.close()
  }
}

test "a day doesn't join another year's season, though the days before it were just alike" {
  set_time_limit(5m)
  tab = open_saved([(40, 30)], year: 3)
  take_wing(tab)
  theirs = saved_season([(40, 30)], year: 2)
  tab.store(:local, "season", theirs, is_heard: false)
  wait_for_dusk(tab)
  expect tab.has_text(role(:alert), "Another tab has saved a day.")
  tab.reload()
  expect text_of(tab, "#year, h1") == "Year 2 | Day 2 of 5"
}

// Choosing a year.

test "each tab's choice of year outlasts a reload, and a new tab has the latest" {
  set_time_limit(3m)
  tabs = [open_saved([], year: 4), open_tab("/")]
  tabs[0].click(year_button(2))
  tabs[1].click(year_button(3))
  for tab in tabs { tab.reload() }
  expect [tabs[0], tabs[1], open_tab("/")].map(tab => chosen_year(tab))
    == ["Year 2", "Year 3", "Year 3"]
}

test "choosing a year doesn't erase a day that another tab has just saved" {
  set_time_limit(3m)
  tab = open_saved([], year: 2)
  tab.store(:local, "season", saved_season([(40, 30)], year: 2), is_heard: false)
  tab.click(year_button(1))
  expect text_of(tab, "#year, h1") == "Year 2 | Day 2 of 5"
  tab.reload()
  expect text_of(tab, "#year, h1") == "Year 2 | Day 2 of 5"
}

test "a tab on day 1's card keeps its choice when another starts over, and its day is saved" {
  set_time_limit(5m)
  (tab, other) = (open_saved([], year: 4), open_tab("/"))
  tab.click(year_button(2))
  start_over(other)
  other.close()
  expect chosen_year(tab) == "Year 2"
  idle_until_dusk(tab)
  expect text_of(open_tab("/"), "#year, h1") == "Year 2 | Day 2 of 5"
}

test "a tab that's reloaded on day 1 keeps its year, though another has started over" {
  set_time_limit(3m)
  (tab, stale) = (open_saved([], year: 4), open_tab("/"))
  stale.click(year_button(2))
  tab.click(year_button(3))
  take_wing(stale)
  start_over(tab)
  stale.reload()
  expect [stale, tab, open_tab("/")].map(any_tab => text_of(any_tab, "#year, h1"))
    == [2, 3, 3].map(year => "Year {year} | Hovering for Two Chicks")
}

// Flying a day again.

test "flying again doesn't erase the next day, if another tab has saved it" {
  set_time_limit(5m)
  tab = open_saved([(40, 30)])
  idle_until_dusk(tab)
  theirs = season_of([day_feeding(40, 30), idle_day(15), idle_day(0)])
  tab.click("Fly this day again")
  tab.store(:local, "season", theirs, is_heard: each(true, false))
  tab.click("Fly it again")
  expect tab.stored(:local, "season") == theirs
  expect text_of(tab, "h1") == "Dusk, day 2" and tab.is_disabled("Fly this day again")
  expect tab.has_text(role(:alert), "Another tab has saved a day.")
  expect tab.is_focused("Sleep until dawn")
  tab.click("Sleep until dawn")
  expect text_of(tab, "h1") == "Day 4 of 5"
}

test "a tab that's waiting at the next dawn, or at the ending, returns to the day that another flies again" {
  set_time_limit(5m)
  (days, next, again) =
    each((0, "Day 2 of 5", "Hovering for Two Chicks"), (4, "Not quite ready", "Day 5 of 5"))
  tab = open_saved(List.filled(days, (40, 30)), year: 2)
  other = open_another()
  idle_until_dusk(tab)
  expect text_of(other, "h1") == next
  fly_again(tab)
  expect text_of(other, "#year, h1") == "Year 2 | {again}"
}

test "a tab that's flying the next day doesn't bring back the old flight of a day that's flown again" {
  set_time_limit(8m)
  (days, heading) = each((0, "Hovering for Two Chicks"), (2, "Day 3 of 5"))
  tab = open_saved(List.filled(days, (40, 30)), year: 2)
  idle_until_dusk(tab)
  other = open_another()
  other.click("Take wing")
  fly_again(tab)
  if days == 0 { tab.click(year_button(1)) }
  tab.resize(320, 200)
  wait_for_dusk(other)
  expect text_of(tab, "h1") == heading
  expect text_of(other, "[role=alert]") == missed_flying_again
  other.click("Sleep until dawn")
  expect text_of(other, "h1") == heading
  other.reload()
  expect text_of(other, "h1") == heading
}

test "a tab that's flying the same day can be the first to save it, once the other flies it again" {
  set_time_limit(8m)
  slow = first_flight()
  hover_over_chicks(slow)
  slow.click("Pause")
  tab = open_another()
  idle_until_dusk(tab)
  fly_again(tab)
  tab.resize(320, 200)
  slow.click("Fly on")
  wait_for_dusk(slow)
  expect slow.count(role(:alert)) == 0 and slow.is_enabled("Fly this day again")
  expect text_of(tab, "h1") == "Day 2 of 5"
  tab.click("Take wing")
  expect text_of(tab, "#chick-pip") == "Pip 1.07 g hunger 30"
}

test "a tab at dusk still can't fly again once another has chosen to fly the next day again" {
  set_time_limit(8m)
  stale = open_saved([(40, 30)])
  idle_until_dusk(stale)
  other = open_another()
  idle_until_dusk(other)
  fly_again(other)
  other.click("Take wing")
  expect_left_behind(stale, missed_flying_again)

  wait_for_dusk(other)
  expect other.count(role(:alert)) == 0
  expect_left_behind(stale, missed_a_day)
  expect_to_wake([other, stale], "Year 1 | Day 4 of 5")
}

// Starting over.

test "a tab that's waiting at dawn takes up the new season when another starts over" {
  set_time_limit(3m)
  tab = open_saved([(40, 30)])
  other = open_tab("/")
  start_over(other)
  other.close()
  take_wing(tab)
  expect tab.texts(role(:timer)) == ["Day 1 · dusk in 1:18"]
  expect text_of(tab, "#chick-pip") == "Pip 1.00 g hunger 31"
}

test "a tab at the ending takes up the brood that another raises, and the records are saved" {
  set_time_limit(3m)
  (tab, other) = (open_saved(List.filled(5, (80, 80))), open_tab("/"))
  other.click("Raise another brood")
  expect text_of(tab, "#year, h1") == "Year 2 | Hovering for Two Chicks"
  expect text_of(tab, "#years label").starts_with("Year 1 Best 800 |")
  records = tab.stored(:local, "records") else "nothing"
  expect records.starts_with(
    `{"last_open":2,"standings":[{"best":800,"has_mark":true},{"best":0,"has_mark":false},`
  )
}

test "a tab that's flying when another starts over doesn't bring the old season back" {
  set_time_limit(8m)
  tab = open_saved([(40, 30)])
  idle_until_dusk(tab)
  tab.resize(320, 200)
  stale = open_another()
  stale.click("Take wing")
  wait(10s)
  fly_again(tab)
  start_over(tab)
  tab.click("Take wing")
  wait(72s)
  expect text_of(stale, "h1") == "Dusk, day 3" and tab.is_visible("Pause")
  expect_left_behind(stale, missed_starting_over)

  wait(10s)
  expect tab.count(role(:alert)) == 0
  expect_left_behind(stale, missed_starting_over)
  expect_to_wake([stale, tab], "Year 1 | Day 2 of 5")
  stale.reload()
  stale.click("Take wing")
  expect text_of(stale, "#chick-pip") == "Pip 1.00 g hunger 30"
}

test "a tab at day 5's dusk can't fly again once another has raised another brood" {
  set_time_limit(8m)
  stale = open_saved(List.filled(4, (50, 50)))
  idle_until_dusk(stale)
  other = open_another()
  for button in ["Raise another brood", "Take wing"] { other.click(button) }
  expect_left_behind(stale, missed_starting_over)

  wait_for_dusk(other)
  expect other.count(role(:alert)) == 0
  expect_to_wake([other, stale], "Year 2 | Day 2 of 5")
  start_over(stale)
  expect text_of(stale, "#years label").starts_with("Year 1 Best 400 | Year 2 Best 0 |")
}

test "day 1 of a season that was started over isn't kept, even in a tab that never heard of that" {
  set_time_limit(5m)
  tab = open_saved([], year: 2)
  take_wing(tab)
  theirs = `{"entries":[],"year":3,"has_gone_back":false,"restarts":1,"times_gone_back":0}`
  tab.store(:local, "season", theirs, is_heard: false)
  wait_for_dusk(tab)
  expect tab.stored(:local, "season") == theirs
  expect_left_behind(tab, missed_starting_over)
  expect_to_wake([tab], "Year 3 | Hovering for Two Chicks")
}

test "a fifth day earns its records in both tabs, though the other has started over" {
  set_time_limit(5m)
  (tab, stale) = (open_saved(List.filled(4, (50, 50))), open_tab("/"))
  take_wing(stale)
  start_over(tab)
  make_cheap(tab)
  wait_for_dusk(stale)
  expect_left_behind(stale, missed_starting_over)
  stale.click("Sleep until dawn")
  for either in [stale, tab] {
    expect text_of(either, "#year, h1") == "Year 1 | Hovering for Two Chicks"
    expect text_of(either, "#years label").starts_with("Year 1 Best 400 | Year 2 Best 0 |")
  }
}

test "starting over in a tab that never heard of another's seasons loses none of their records" {
  set_time_limit(3m)
  tab = open_tab("/")
  theirs = `{"last_open":3,"standings":[{"best":500},{"best":810,"has_mark":true},{},{}]}`
  tab.store(:local, "records", theirs, is_heard: false)
  tab.store(:local, "season", saved_season(List.filled(5, (41, 40)), year: 3), is_heard: false)
  start_over(tab)
  tab.reload()
  expect years_shown(tab) == "Year 1 Best 500 | Year 2 Best 810 | Year 3 Best 405 | Year 4 Best 0"
  expect (chosen_year(tab), starred_years(tab)) == ("Year 1", "Year 2")
}
