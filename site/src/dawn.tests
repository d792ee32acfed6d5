import test_tabs { css }
import ./player { text_of, year_button }
import ./stored { open_saved }

with test_tabs

test "a dry year's first card explains its drought and the pollen" {
  set_time_limit(3m)
  tab = open_saved([], year: 4)
  for (year, times) in [(2, 3), (3, 4), (4, 6)] {
    tab.click(year_button(year))
    expect tab.has_text(css("#drought"), "take {times} times as long")
    expect tab.has_text(css(".story"), "pollen") and text_of(tab, "#yesterday") == ""
  }

  tab.click(year_button(1))
  expect not tab.has_text(css(".story"), "poll")
}

test "only a dry year's later dawns count what she pollinated" {
  set_time_limit(3m)
  (year, words) = each((1, ""), (3, "Yesterday she pollinated 0 flowers."))
  tab = open_saved([(40, 30)], year: year)
  expect text_of(tab, "#year, h1") == "Year {year} | Day 2 of 5"
    and text_of(tab, "#yesterday") == words
}

test "each later card of year 1 begins with that day's news" {
  set_time_limit(3m)
  (days, opening) = each(
    (1, "The fuchsias have opened overhead."),
    (2, "Columbines are out."),
    (3, "A heliconia has opened at each end of the garden."),
    (4, "It’s the last day, and the wind is up."),
  )
  expect text_of(open_saved(List.filled(days, (40, 30))), ".story-text").starts_with(opening)
}
