import test_tabs { open_tab }
import ./player { open_saved, take_wing, text_of, wait_for_dusk }

with test_tabs

test "finishing day 1 in a forgotten tab doesn't erase the three days that another has saved" {
  set_time_limit(5m)
  tab = open_tab("/")
  take_wing(tab)
  tab.click("Pause")
  open_saved([(40, 30), (50, 45), (60, 55)]).close()
  tab.click("Fly on")
  wait_for_dusk(tab)
  tab.reload()
  expect text_of(tab, "h1") == "Day 4 of 5"
}
