import test_tabs { css, open_tab, role, wait }
import ./player { drain_trumpet, first_flight, hover_over_chicks, tally, take_wing, text_of }

with test_tabs

test "the day waits for her, and then hovering burns what she carries" {
  set_time_limit(3m)
  tab = open_tab("/")
  tab.set_frame_rate(10)
  wait(3s)
  take_wing(tab)
  wait(4500ms)

  // Five sips are burned in 6.5 seconds, and each chick digests as many.
  expect tab.texts(role(:timer)) == ["Day 1 · dusk in 1:14"]
  expect text_of(tab, "#carried") == "Carrying 10 of 60"
  expect text_of(tab, "#tally") == "15 at dawn + 0 sipped − 5 burned − 0 fed"
  expect text_of(tab, "#chick-pip") == "Pip 1.00 g hunger 35"
}

test "easing the pointer down a trumpet drains it" {
  set_time_limit(3m)
  tab = first_flight()
  drain_trumpet(tab)

  // It held sixteen sips, and made one more while she drank.
  expect text_of(tab, "#tally") == "15 at dawn + 17 sipped − 5 burned − 0 fed"
  expect text_of(tab, "#carried") == "Carrying 27 of 60"
  expect text_of(tab, "#advice") == "This one’s drained. Move on, and let it refill."
}
