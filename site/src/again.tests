// Flying a day again from dusk.
import test_tabs { BrowserTab, css, open_blank_tab, role, wait }
import ./player {
  drain_trumpet, fly_again, nectar_shown, open_saved, point_for, take_wing, text_of, wait_for_dusk,
  year_button,
}

with test_tabs

// The gauges as she takes wing, before any time has passed.
fn morning(tab: BrowserTab) -> Text {
  tab.click("Take wing")
  text_of(tab, "#carried, #pollen, #chick-pip, #chick-fig")
}

fn hover_all_day(tab: BrowserTab) {
  take_wing(tab)
  wait_for_dusk(tab)
}

// From the wide view of year 1, this fetches a trumpet's nectar and feeds it to Fig.
fn feed_a_trumpet(tab: BrowserTab) {
  drain_trumpet(tab)
  point_for(tab, 640.0, 20.0, 3s)
  point_for(tab, 666.0, 345.0, 4s)
  tab.press("up")
}

// Whether the map has her line to that trumpet, and a number over it.
fn inked(tab: BrowserTab) -> (Bool, Bool) {
  wait(5s)
  scale = tab.bounding_box(css("#route")).width / 1920.0
  line = tab.color_at(css("#route"), 1221.0 * scale, 632.0 * scale)
  disc = tab.color_at(css("#route"), 1305.0 * scale, 610.0 * scale)
  (line.b < 40, (disc.r, disc.g, disc.b) == (0x2b, 0x3a, 0x30))
}

test "a day that's flown again begins as it did, and only the new flight counts, though it's worse" {
  set_time_limit(8m)
  tab = open_saved([(40, 30), (50, 45)])
  take_wing(tab)
  feed_a_trumpet(tab)
  wait_for_dusk(tab)
  expect text_of(tab, "#summary") == "1 docking and 1 meal" and inked(tab) == (true, true)

  fly_again(tab)
  as_it_was = "Carrying 15 of 60 | Pip 1.90 g hunger 30 | Fig 1.75 g hunger 30"
  expect text_of(tab, "#year, h1") == "Year 1 | Day 3 of 5" and morning(tab) == as_it_was
  if each(false, true) {
    tab.reload()
    expect text_of(tab, "#year, h1") == "Year 1 | Day 3 of 5" and morning(tab) == as_it_was
  }

  wait_for_dusk(tab)
  expect text_of(tab, "#summary") == "0 dockings and 0 meals" and inked(tab) == (false, false)
  expect text_of(tab, "#sips-in") == "At dawn 15 Sipped 0 In all 15"
  expect text_of(tab, "#sips-out") == "Fed 0 Burned 15 Carried 0 In all 15"

  tab.reload()
  expect text_of(tab, "h1") == "Day 4 of 5"
  for _ in 4..=5 {
    expect morning(tab) == "Carrying 0 of 60 | Pip 1.90 g hunger 30 | Fig 1.75 g hunger 30"
    wait_for_dusk(tab)
    tab.click("Sleep until dawn")
  }

  expect tab.texts(css("tbody tr"))
    == ["1 9 120 50 70", "2 9 145 50 95", "3 0 0 15 0", "4 0 0 0 0", "5 0 0 0 0"]
  expect text_of(tab, "#sips-out") == "Fed 165 Burned 115 Carried 0 In all 280"
  expect text_of(tab, "button") == "Raise another brood"
}

test "day 1 can be flown again and again, and its card keeps the year and offers the others" {
  set_time_limit(8m)
  tab = open_blank_tab()
  tab.store(:local, "records", `{"last_open":3,"standings":[{},{},{},{}]}`)
  tab.visit("/")
  tab.click(year_button(3))
  tab.click("Take wing")
  for time in 1..=3 {
    wait_for_dusk(tab)
    fly_again(tab)
    if time == 2 { tab.reload() }
    expect text_of(tab, "#year, h1") == "Year 3 | Hovering for Two Chicks"
    expect [1, 2, 3, 4].filter(year => tab.is_checked(year_button(year))) == [3]
    expect [1, 2, 3, 4].filter(year => tab.is_enabled(year_button(year))) == [1, 2, 3]
    expect morning(tab)
      == "Carrying 15 of 60 | Pollen none | Pip 1.00 g hunger 30 | Fig 1.00 g hunger 30"
  }
}

test "declining leaves dusk's page, its focus and the saved day as they were" {
  set_time_limit(5m)
  tab = open_saved([(40, 30)])
  take_wing(tab)
  feed_a_trumpet(tab)
  tab.click("Pause")
  expect text_of(tab, "dialog button") == "Fly on | Start the season over"
  tab.click("Fly on")
  wait_for_dusk(tab)
  page = tab.screen()
  for uses_key in [false, true] {
    tab.click("Fly this day again")
    expect text_of(tab, "dialog :is(h2, p)")
      == "Fly day 2 again? | This flight will be given up, and she’ll wake just as she did this morning."
    if uses_key { tab.press("escape") } else { tab.click("Cancel") }
    expect tab.screen() == page and tab.is_focused("Sleep until dawn")
    expect inked(tab) == (true, true)
  }

  tab.reload()
  expect text_of(tab, "h1") == "Day 3 of 5"
}
