import test_tabs { BrowserTab, css, open_tab, role, wait }
import ./player {
  first_flight, hover_over_chicks, idle_until_dusk, make_cheap, nectar_shown, sip_from, take_wing,
  text_of, wait_for_dusk, year_button,
}
import ./rules/pilot { sage_a, sage_b }
import ./stored { day_feeding, idle_day, open_saved, saved_season, season_of }

with test_tabs

test "finishing day 1 in a forgotten tab doesn't erase the three days that another has saved" {
  set_time_limit(5m)
  tab = open_tab("/")
  take_wing(tab)
  tab.click("Pause")
  open_saved([(40, 30), (50, 45), (60, 55)]).close()
  tab.click("Fly on")
  wait_for_dusk(tab)
  expect tab.has_text(role(:alert), "Another tab has saved a day.")
  tab.click("Sleep until dawn")
  expect text_of(tab, "h1") == "Day 4 of 5"
  tab.reload()
  expect text_of(tab, "h1") == "Day 4 of 5"
}

test "a tab that's waiting at dawn takes up the days that another has saved" {
  set_time_limit(3m)
  tab = open_saved([(40, 30)])
  open_saved([(40, 30), (50, 45)]).close()
  expect text_of(tab, "h1") == "Day 3 of 5"

  // The other tab has started over, and played a day of a new season.
  open_saved([(7, 8)]).close()
  expect text_of(tab, "h1") == "Day 2 of 5"
  take_wing(tab)
  expect text_of(tab, "#chick-pip") == "Pip 1.07 g hunger 31"
}

test "a tab that never heard of another's save doesn't write over it" {
  set_time_limit(5m)
  theirs = `{"entries":[{"dockings":1,"sipped":20,"burned":9,"pip":8,"fig":7,"carried":11}]}`
  tab = open_tab("/")
  take_wing(tab)
  tab.store(:local, "season", theirs, is_heard: false)
  wait_for_dusk(tab)
  expect tab.stored(:local, "season") == theirs
  expect tab.has_text(role(:alert), "Another tab has saved a day.")
}

test "with no room to save, she can still start over and play on" {
  set_time_limit(5m)
  tab = open_saved([(40, 30), (50, 45), (60, 55)])
  tab.set_storage_full(true)
  take_wing(tab)
  tab.click("Pause")
  tab.click("Start the season over")
  tab.click("Start over")
  expect text_of(tab, "h1") == "Hovering for Two Chicks"
  idle_until_dusk(tab)
  tab.click("Sleep until dawn")
  expect text_of(tab, "h1") == "Day 2 of 5"
}

test "when two tabs fly the same day at once, both go on from the first to reach dusk" {
  set_time_limit(5m)
  first = first_flight()
  hover_over_chicks(first)
  second = first_flight()
  make_cheap(second)
  wait_for_dusk(first)
  expect [first, second].map(tab => tab.has_text(css("footer"), "Another tab")) == [false, true]
  for tab in [first, second] {
    tab.click("Sleep until dawn")
    take_wing(tab)
    expect text_of(tab, "#chick-pip") == "Pip 1.07 g hunger 31"
  }
}

test "when two tabs fly day 1 in different years, both go on in the year that reaches dusk first" {
  set_time_limit(8m)
  first = open_saved([], year: 2)
  take_wing(first)
  for index in [sage_a, sage_b] { sip_from(first, 2, index) }
  second = open_tab("/")
  second.click(year_button(1))
  take_wing(second)
  make_cheap(second)
  wait_for_dusk(first)
  second.resize(1280, 800)
  expect [first, second].map(tab => tab.has_text(css("footer"), "Another tab")) == [false, true]
  for tab in [second, first] {
    tab.click("Sleep until dawn")
    expect text_of(tab, "#year, h1, #yesterday")
      == "Year 2 | Day 2 of 5 | Yesterday she pollinated 1 flower."
    take_wing(tab)
    expect nectar_shown(tab, 2) == "low low low low full low full full"
    tab.close()
  }
}

test "a day doesn't join another year's season, though the days before it were just alike" {
  set_time_limit(5m)
  tab = open_saved([(40, 30)], year: 3)
  take_wing(tab)
  theirs = saved_season([(40, 30)], year: 2)
  tab.store(:local, "season", theirs, is_heard: false)
  wait_for_dusk(tab)
  expect tab.has_text(role(:alert), "Another tab has saved a day.")
  tab.reload()
  expect text_of(tab, "#year, h1") == "Year 2 | Day 2 of 5"
}

// Opens another tab, which is small and slow so that it costs little to leave running.
fn open_another() -> BrowserTab {
  tab = open_tab("/")
  make_cheap(tab)
  tab
}

test "going back doesn't erase the next day, if another tab has saved it" {
  set_time_limit(5m)
  tab = open_saved([(40, 30)])
  idle_until_dusk(tab)
  theirs = season_of([day_feeding(40, 30), idle_day(15), idle_day(0)])
  tab.click("Fly this day again")
  tab.store(:local, "season", theirs, is_heard: each(true, false))
  tab.click("Fly it again")
  expect tab.stored(:local, "season") == theirs
  expect text_of(tab, "h1") == "Dusk, day 2" and tab.is_disabled("Fly this day again")
  expect tab.has_text(role(:alert), "Another tab has saved a day.")
  expect tab.is_focused("Sleep until dawn")
  tab.click("Sleep until dawn")
  expect text_of(tab, "h1") == "Day 4 of 5"
}

test "a tab that's waiting at the next dawn, or at the ending, goes back too" {
  set_time_limit(5m)
  (days, next, again) =
    each((0, "Day 2 of 5", "Hovering for Two Chicks"), (4, "Not quite ready", "Day 5 of 5"))
  tab = open_saved(List.filled(days, (40, 30)), year: 2)
  other = open_another()
  idle_until_dusk(tab)
  expect text_of(other, "h1") == next
  player.fly_again(tab)
  expect text_of(other, "#year, h1") == "Year 2 | {again}"
}

test "a tab that's flying the next day doesn't bring back the flight that was given up" {
  set_time_limit(8m)
  (days, heading) = each((0, "Hovering for Two Chicks"), (2, "Day 3 of 5"))
  tab = open_saved(List.filled(days, (40, 30)), year: 2)
  idle_until_dusk(tab)
  other = open_another()
  other.click("Take wing")
  player.fly_again(tab)
  if days == 0 { tab.click(year_button(1)) }
  tab.resize(320, 200)
  wait_for_dusk(other)
  expect text_of(tab, "h1") == heading
  expect text_of(other, "[role=alert]")
    == "Another tab has given up a flight. The season will go on from that dawn."
  other.click("Sleep until dawn")
  expect text_of(other, "h1") == heading
  other.reload()
  expect text_of(other, "h1") == heading
}

test "a tab that's flying the same day can be the first to save it, once the other has gone back" {
  set_time_limit(8m)
  slow = first_flight()
  hover_over_chicks(slow)
  slow.click("Pause")
  tab = open_another()
  idle_until_dusk(tab)
  player.fly_again(tab)
  tab.resize(320, 200)
  slow.click("Fly on")
  wait_for_dusk(slow)
  expect slow.count(role(:alert)) == 0 and slow.is_enabled("Fly this day again")
  expect text_of(tab, "h1") == "Day 2 of 5"
  tab.click("Take wing")
  expect text_of(tab, "#chick-pip") == "Pip 1.07 g hunger 30"
}

test "if storage fills up after she has gone back, she still plays on, and saves it all later" {
  set_time_limit(8m)
  tab = open_saved([(40, 30)])
  idle_until_dusk(tab)
  player.fly_again(tab)
  tab.set_storage_full(true)
  idle_until_dusk(tab)
  tab.hide()
  tab.show()
  tab.click("Sleep until dawn")
  expect text_of(tab, "h1") == "Day 3 of 5"
  tab.set_storage_full(false)
  idle_until_dusk(tab)
  tab.reload()
  expect text_of(tab, "h1") == "Day 4 of 5"
}

const gone_back = "Another tab has given up a flight. The season will go on from that dawn."

const replaced =
  "Another tab has started a new season, so this day can’t be kept. She’ll wake in that one."

fn expect_no_way_back(tab: BrowserTab, why: Str) {
  expect tab.is_disabled("Fly this day again") and text_of(tab, "[role=alert]") == why
}

fn expect_to_wake(tabs: [BrowserTab], card: Str) {
  for tab in tabs {
    tab.click("Sleep until dawn")
    expect text_of(tab, "#year, h1") == card
  }
}

test "a tab at dusk still can't go back once another has flown the next day and given it up" {
  set_time_limit(8m)
  stale = open_saved([(40, 30)])
  idle_until_dusk(stale)
  other = open_another()
  idle_until_dusk(other)
  player.fly_again(other)
  other.click("Take wing")
  expect_no_way_back(stale, gone_back)

  wait_for_dusk(other)
  expect other.count(role(:alert)) == 0
  expect_no_way_back(stale, "Another tab has saved a day. The season will go on from that one.")
  expect_to_wake([other, stale], "Year 1 | Day 4 of 5")
}

test "a tab that's flying when another starts over doesn't bring the old season back" {
  set_time_limit(8m)
  tab = open_saved([(40, 30)])
  idle_until_dusk(tab)
  tab.resize(320, 200)
  stale = open_another()
  stale.click("Take wing")
  wait(10s)
  player.fly_again(tab)
  player.start_over(tab)
  tab.click("Take wing")
  wait(72s)
  expect text_of(stale, "h1") == "Dusk, day 3" and tab.is_visible("Pause")
  expect_no_way_back(stale, replaced)

  wait(10s)
  expect tab.count(role(:alert)) == 0
  expect_no_way_back(stale, replaced)
  expect_to_wake([stale, tab], "Year 1 | Day 2 of 5")
  stale.reload()
  stale.click("Take wing")
  expect text_of(stale, "#chick-pip") == "Pip 1.00 g hunger 30"
}

test "a tab at day 5's dusk can't go back once another has raised another brood" {
  set_time_limit(8m)
  stale = open_saved(List.filled(4, (50, 50)))
  idle_until_dusk(stale)
  other = open_another()
  for button in ["Raise another brood", "Take wing"] { other.click(button) }
  expect_no_way_back(stale, replaced)

  wait_for_dusk(other)
  expect other.count(role(:alert)) == 0
  expect_to_wake([other, stale], "Year 2 | Day 2 of 5")
  player.start_over(stale)
  expect text_of(stale, "#years label").starts_with("Year 1 Best 400 | Year 2 Best 0 |")
}

test "day 1 of a season that was replaced isn't kept, even in a tab that never heard of that" {
  set_time_limit(5m)
  tab = open_saved([], year: 2)
  take_wing(tab)
  theirs = `{"entries":[],"year":3,"has_gone_back":false,"restarts":1,"times_gone_back":0}`
  tab.store(:local, "season", theirs, is_heard: false)
  wait_for_dusk(tab)
  expect tab.stored(:local, "season") == theirs
  expect_no_way_back(tab, replaced)
  expect_to_wake([tab], "Year 3 | Hovering for Two Chicks")
}
