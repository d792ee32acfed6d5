import test_tabs { css, open_tab, role }
import ./player {
  first_flight, hover_over_chicks, nectar_shown, open_saved, saved_season, sip_from, take_wing,
  text_of, wait_for_dusk, year_button,
}
import ./rules/pilot { sage_a, sage_b }

with test_tabs

test "finishing day 1 in a forgotten tab doesn't erase the three days that another has saved" {
  set_time_limit(5m)
  tab = open_tab("/")
  take_wing(tab)
  tab.click("Pause")
  open_saved([(40, 30), (50, 45), (60, 55)]).close()
  tab.click("Fly on")
  wait_for_dusk(tab)
  expect tab.has_text(role(:alert), "Another tab has saved a day.")
  tab.click("Sleep until dawn")
  expect text_of(tab, "h1") == "Day 4 of 5"
  tab.reload()
  expect text_of(tab, "h1") == "Day 4 of 5"
}

test "a tab that's waiting at dawn takes up the days that another has saved" {
  set_time_limit(3m)
  tab = open_saved([(40, 30)])
  open_saved([(40, 30), (50, 45)]).close()
  expect text_of(tab, "h1") == "Day 3 of 5"

  // The other tab has started over, and played a day of a new season.
  open_saved([(7, 8)]).close()
  expect text_of(tab, "h1") == "Day 2 of 5"
  take_wing(tab)
  expect text_of(tab, "#chick-pip") == "Pip 1.07 g hunger 31"
}

test "a tab that never heard of another's save doesn't write over it" {
  set_time_limit(5m)
  theirs = `{"entries":[{"dockings":1,"sipped":20,"burned":9,"pip":8,"fig":7,"carried":11}]}`
  tab = open_tab("/")
  take_wing(tab)
  tab.store(:local, "season", theirs, is_heard: false)
  wait_for_dusk(tab)
  expect tab.stored(:local, "season") == theirs
  expect tab.has_text(role(:alert), "Another tab has saved a day.")
}

test "with no room to save, she can still start over and play on" {
  set_time_limit(5m)
  tab = open_saved([(40, 30), (50, 45), (60, 55)])
  tab.set_storage_full(true)
  take_wing(tab)
  tab.click("Pause")
  tab.click("Start the season over")
  tab.click("Go back")
  expect text_of(tab, "h1") == "Hovering for Two Chicks"
  take_wing(tab)
  wait_for_dusk(tab)
  tab.click("Sleep until dawn")
  expect text_of(tab, "h1") == "Day 2 of 5"
}

test "when two tabs fly the same day at once, both go on from the first to reach dusk" {
  set_time_limit(5m)
  first = first_flight()
  hover_over_chicks(first)
  second = first_flight()
  second.resize(320, 200)
  second.set_frame_rate(4)
  wait_for_dusk(first)
  expect [first, second].map(tab => tab.has_text(css("footer"), "Another tab")) == [false, true]
  for tab in [first, second] {
    tab.click("Sleep until dawn")
    take_wing(tab)
    expect text_of(tab, "#chick-pip") == "Pip 1.07 g hunger 31"
  }
}

test "when two tabs fly day 1 in different years, both go on in the year that reaches dusk first" {
  set_time_limit(8m)
  first = open_saved([], year: 2)
  take_wing(first)
  for index in [sage_a, sage_b] { sip_from(first, 2, index) }
  second = open_tab("/")
  second.click(year_button(1))
  take_wing(second)
  second.resize(320, 200)
  second.set_frame_rate(4)
  wait_for_dusk(first)
  second.resize(1280, 800)
  expect [first, second].map(tab => tab.has_text(css("footer"), "Another tab")) == [false, true]
  for tab in [second, first] {
    tab.click("Sleep until dawn")
    expect text_of(tab, "#year, h1, #yesterday")
      == "Year 2 | Day 2 of 5 | Yesterday she pollinated 1 flower."
    take_wing(tab)
    expect nectar_shown(tab, 2) == "low low low low full low full full"
    tab.close()
  }
}

test "a day doesn't join another year's season, though the days before it were just alike" {
  set_time_limit(5m)
  tab = open_saved([(40, 30)], year: 3)
  take_wing(tab)
  theirs = saved_season([(40, 30)], year: 2)
  tab.store(:local, "season", theirs, is_heard: false)
  wait_for_dusk(tab)
  expect tab.has_text(role(:alert), "Another tab has saved a day.")
  tab.reload()
  expect text_of(tab, "#year, h1") == "Year 2 | Day 2 of 5"
}
