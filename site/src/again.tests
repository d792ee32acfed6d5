// Flying a day again from dusk.
import test_tabs { BrowserTab, css, wait }
import ./pixels { blue, map_color, map_ink }
import ./player {
  feed_a_trumpet, fly_again, hover_over_chicks, idle_until_dusk, nectar_shown, sip_from, take_wing,
  text_of, wait_for_dusk, year_button,
}
import ./rules/pilot { sage_a, sage_b, sage_c }
import ./rules/plane { point }
import ./stored { SavedDay, day_feeding, open_saved, open_with, season_of }

with test_tabs

// The gauges as she takes wing, before any time has passed.
fn morning(tab: BrowserTab) -> Text {
  tab.click("Take wing")
  text_of(tab, "#carried, #pollen, #chick-pip, #chick-fig")
}

// Whether the map has her line to that trumpet, and a number over it.
fn inked(tab: BrowserTab) -> (Bool, Bool) {
  wait(5s)
  (blue(map_color(tab, point(1221, 632))) < 40, map_color(tab, point(1305, 610)) == map_ink)
}

test "a day that's flown again begins as it did, and only the new flight counts, though it's worse" {
  set_time_limit(8m)
  tab = open_saved([(40, 30), (50, 45)])
  take_wing(tab)
  feed_a_trumpet(tab)
  wait_for_dusk(tab)
  expect text_of(tab, "#summary") == "1 docking and 1 meal" and inked(tab) == (true, true)

  fly_again(tab)
  as_it_was = "Carrying 15 of 60 | Pip 1.90 g hunger 30 | Fig 1.75 g hunger 30"
  expect text_of(tab, "#year, h1") == "Year 1 | Day 3 of 5" and morning(tab) == as_it_was
  if each(false, true) {
    tab.reload()
    expect text_of(tab, "#year, h1") == "Year 1 | Day 3 of 5" and morning(tab) == as_it_was
  }

  wait_for_dusk(tab)
  expect text_of(tab, "#summary") == "0 dockings and 0 meals" and inked(tab) == (false, false)
  expect text_of(tab, "#sips-in") == "At dawn 15 Sipped 0 In all 15"
  expect text_of(tab, "#sips-out") == "Fed 0 Burned 15 Carried 0 In all 15"

  tab.reload()
  expect text_of(tab, "h1") == "Day 4 of 5"
  for _ in 4..=5 {
    expect morning(tab) == "Carrying 0 of 60 | Pip 1.90 g hunger 30 | Fig 1.75 g hunger 30"
    wait_for_dusk(tab)
    tab.click("Sleep until dawn")
  }

  expect tab.texts(css("tbody tr"))
    == ["1 9 120 50 70", "2 9 145 50 95", "3 0 0 15 0", "4 0 0 0 0", "5 0 0 0 0"]
  expect text_of(tab, "#sips-out") == "Fed 165 Burned 115 Carried 0 In all 280"
  expect text_of(tab, "button") == "Raise another brood"
}

test "day 1 can be flown again and again, and its card keeps the year and offers the others" {
  set_time_limit(8m)
  tab = open_with("records", `{"last_open":3,"standings":[{},{},{},{}]}`)
  tab.click(year_button(3))
  tab.click("Take wing")
  for time in 1..=3 {
    wait_for_dusk(tab)
    fly_again(tab)
    if time == 2 { tab.reload() }
    expect text_of(tab, "#year, h1") == "Year 3 | Hovering for Two Chicks"
    expect [1, 2, 3, 4].filter(year => tab.is_checked(year_button(year))) == [3]
    expect [1, 2, 3, 4].filter(year => tab.is_enabled(year_button(year))) == [1, 2, 3]
    expect morning(tab)
      == "Carrying 15 of 60 | Pollen none | Pip 1.00 g hunger 30 | Fig 1.00 g hunger 30"
  }
}

test "declining leaves dusk's page, its focus and the saved day as they were" {
  set_time_limit(5m)
  tab = open_saved([(40, 30)])
  take_wing(tab)
  feed_a_trumpet(tab)
  tab.click("Pause")
  expect text_of(tab, "dialog button") == "Fly on | Start the season over"
  tab.click("Fly on")
  wait_for_dusk(tab)
  page = tab.screen()
  for uses_key in [false, true] {
    tab.click("Fly this day again")
    expect text_of(tab, "dialog :is(h2, p)")
      == "Fly day 2 again? | This flight will be given up, and she’ll wake just as she did this morning."
    expect text_of(tab, "dialog button") == "Cancel | Fly it again"
    if uses_key { tab.press("escape") } else { tab.click("Cancel") }
    expect tab.screen() == page and tab.is_focused("Sleep until dawn")
    expect inked(tab) == (true, true)
  }

  tab.reload()
  expect text_of(tab, "h1") == "Day 3 of 5"
}

test "flying again restores what yesterday pollinated, and forgets what the flight did" {
  set_time_limit(8m)
  yesterday = SavedDay { ..day_feeding(40, 30), pollinated: [sage_b] }
  tab = open_with("season", season_of([yesterday], year: 2))
  take_wing(tab)
  for index in [sage_a, sage_c] { sip_from(tab, 2, index) }
  wait_for_dusk(tab)
  expect text_of(tab, "#pollinated") == "1 flower pollinated"

  fly_again(tab)
  expect text_of(tab, "#year, h1, #yesterday")
    == "Year 2 | Day 2 of 5 | Yesterday she pollinated 1 flower."
  take_wing(tab)
  expect text_of(tab, "#pollen") == "Pollen none"
  expect nectar_shown(tab, 2) == "low low low low full low full full"
  wait_for_dusk(tab)
  expect text_of(tab, "#pollinated") == "0 flowers pollinated"

  tab.click("Sleep until dawn")
  expect text_of(tab, "#yesterday") == "Yesterday she pollinated 0 flowers."
  take_wing(tab)
  expect nectar_shown(tab, 2).starts_with("low low low low low low ")
}

fn feed_both(tab: BrowserTab) {
  take_wing(tab)
  hover_over_chicks(tab)
  wait_for_dusk(tab)
}

test "a better flight of day 5 fledges both chicks, and opens the next year" {
  set_time_limit(8m)
  tab = open_saved([(50, 50), (50, 50), (50, 50), (50, 45)])
  idle_until_dusk(tab)
  fly_again(tab)
  expect text_of(tab, "h1") == "Day 5 of 5"
  feed_both(tab)
  expect text_of(tab, ".weight") == "Pip ate 6 sips 3.06 g | Fig ate 7 sips 3.02 g"
  tab.click("Sleep until dawn")
  expect text_of(tab, "h1, #score") == "An empty nest | She fed them 408 sips. Your best is 408."
  tab.click("Raise another brood")
  expect tab.is_checked(year_button(2))
}

test "flying day 5 again loses no best, star or open year, even with no room to save" {
  set_time_limit(8m)
  is_full = each(false, true)
  tab = open_saved([(100, 100), (100, 100), (100, 100), (99, 99)])
  tab.set_storage_full(is_full)
  feed_both(tab)
  tab.click("Fly this day again")
  expect tab.has_text(css("dialog"), "Any best, star or new year that it earned is kept.")
  tab.click("Fly it again")
  if not is_full { tab.reload() }
  expect text_of(tab, "h1") == "Day 5 of 5"

  idle_until_dusk(tab)
  tab.click("Sleep until dawn")
  expect text_of(tab, "#score") == "She fed them 798 sips. Your best is 811."
  expect tab.has_text(css("#fates"), "Pip, at 4.99 g, wobbles into the air.")
  tab.click("Raise another brood")
  expect text_of(tab, "#years label:has(.star)") == "Year 1 Best 811"
}

test "a year that only day 5's first flight opened stays open, but isn't chosen for the next brood" {
  set_time_limit(8m)
  tab = open_saved([(50, 50), (50, 50), (50, 50), (50, 45)])
  feed_both(tab)
  fly_again(tab)
  idle_until_dusk(tab)
  tab.click("Sleep until dawn")
  expect text_of(tab, "h1") == "One takes wing"
  tab.click("Raise another brood")
  expect tab.is_checked(year_button(1)) and tab.is_enabled(year_button(2))
}
