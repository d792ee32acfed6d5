import test_tabs { css, open_blank_tab, open_tab }
import ./player { idle_until_dusk, start_over, text_of }
import ./stored { open_ending, open_saved }

with test_tabs

test "the fifth day ends the season, and its score is kept for the next" {
  set_time_limit(5m)
  tab = open_saved([(40, 30), (50, 45), (60, 55), (50, 69)])
  idle_until_dusk(tab)
  expect text_of(tab, "#summary") == "0 dockings and 0 meals"
  tab.click("Sleep until dawn")

  expect text_of(tab, "h1") == "One takes wing"
  expect text_of(tab, "#fates")
    == "Pip, at 3.00 g, wobbles into the air. Fig, at 2.99 g, needs a few more days in the nest."
  expect tab.texts(css("tbody tr"))
    == ["1 9 120 50 70", "2 9 145 50 95", "3 9 165 50 115", "4 9 169 50 119", "5 0 0 15 0"]
  expect text_of(tab, "#sips-in") == "Began with 15 Sipped 599 In all 614"
  expect text_of(tab, "#sips-out") == "Fed 399 Burned 215 Carried 0 In all 614"
  expect text_of(tab, "#score") == "She fed them 399 sips. Your best is 399."

  tab.click("Raise another brood")
  expect text_of(tab, "h1") == "Hovering for Two Chicks"
  expect text_of(tab, "#year") == "Year 1"
  tab.close()
  expect text_of(open_saved(List.filled(5, (1, 1))), "#score")
    == "She fed them 10 sips. Your best is 399."
}

test "a better score from an earlier season stands" {
  set_time_limit(5m)
  tab = open_saved([(100, 90), (100, 90), (100, 90), (100, 90)])
  tab.store(:local, "best", "900")
  idle_until_dusk(tab)
  tab.reload()
  expect text_of(tab, "h1") == "An empty nest"
  expect tab.has_text(css("#fates"), "Pip, at 5.00 g, is off like an arrow.")
  expect text_of(tab, "#score") == "She fed them 760 sips. Your best is 900."
}

test "the ending's account adds up, with what she began with and what she still carries" {
  set_time_limit(3m)
  tab = open_ending()
  expect text_of(tab, "#sips-in") == "Began with 15 Sipped 900 In all 915"
  expect text_of(tab, "#sips-out") == "Fed 610 Burned 250 Carried 55 In all 915"
}

test "another brood is raised in the next year if both fledged, and starting over keeps the year" {
  set_time_limit(3m)
  (year, fig, next) = each((1, 40, 2), (2, 39, 2), (3, 40, 4), (4, 40, 4))
  tab = open_saved(List.filled(5, (40, fig)), year: year)
  expect text_of(tab, "#year") == "Year {year}"
  tab.click("Raise another brood")
  expect text_of(tab, "#year, h1") == "Year {next} | Hovering for Two Chicks"
  start_over(tab)
  expect text_of(tab, "#year") == "Year {next}"
  tab.close()
  expect text_of(open_tab("/"), "#year") == "Year {next}"
}

test "a dry year's ending gives its own best, and not year 1's" {
  set_time_limit(3m)
  tab = open_saved(List.filled(5, (40, 30)), year: 2)
  tab.store(:local, "best", "900")
  expect text_of(tab, "#score") == "She fed them 350 sips. Your best is 350."
}
