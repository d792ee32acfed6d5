import test_tabs { css, open_tab, role, wait }
import ./player { drain_trumpet, first_flight, hover_over_chicks, take_wing, text_of }

with test_tabs

test "the day waits for her, and then hovering burns what she carries" {
  set_time_limit(3m)
  tab = open_tab("/")
  tab.set_frame_rate(10)
  wait(3s)
  take_wing(tab)
  wait(4500ms)

  // Five sips are burned in 6.5 seconds, and each chick digests as many.
  expect tab.texts(role(:timer)) == ["Day 1 · dusk in 1:14"]
  expect text_of(tab, "#carried") == "Carrying 10 of 60"
  expect text_of(tab, "#tally") == "15 at dawn + 0 sipped − 5 burned − 0 fed"
  expect text_of(tab, "#chick-pip") == "Pip 1.00 g hunger 35"

  whole = tab.bounding_box(css(".nectar .bar")).width
  percents = tab.bounding_boxes(css(".bar > div")).map(bar => (100.0 * bar.width / whole).round())
  expect percents == [16.0, 87.0, 87.0]
}

test "easing the pointer down a trumpet drains it" {
  set_time_limit(3m)
  tab = first_flight()
  drain_trumpet(tab)

  // It held sixteen sips, and made one more while she drank.
  expect text_of(tab, "#tally") == "15 at dawn + 17 sipped − 5 burned − 0 fed"
  expect text_of(tab, "#carried") == "Carrying 27 of 60"
  expect text_of(tab, "#advice") == "This one’s drained. Move on, and let it refill."
}

test "between the chicks, she shares out all that she carries" {
  set_time_limit(3m)
  tab = first_flight()
  hover_over_chicks(tab)

  // Two sips burn on the way. The other thirteen go by turns, and Pip wins the first tie.
  expect text_of(tab, "#tally") == "15 at dawn + 0 sipped − 2 burned − 13 fed"
  expect text_of(tab, "#chick-pip") == "Pip 1.07 g hunger 27"
  expect text_of(tab, "#chick-fig") == "Fig 1.06 g hunger 28"
  expect text_of(tab, "#advice") == "She has nothing left to burn, so she’s slow. Find a flower."
}

test "a phone has room for the gauges, either way up" {
  set_time_limit(3m)
  (width, height) = each((360, 640), (740, 360))
  tab = open_tab("/")
  tab.resize(width, height)
  take_wing(tab)
  boxes = tab.bounding_boxes(css(".panel, .corner"))
  expect boxes.size == 6 and not tab.overflows_horizontally(css(".panel"))
  for i, box in boxes {
    expect box.x >= 0.0 and box.x + box.width <= F64(width)
    expect boxes[..i].all(other => not other.overlaps(box))
  }
}

test "random clicks and keys don't break it" {
  set_time_limit(5m)
  tab = open_tab("/")
  tab.resize(640, 400)
  tab.set_frame_rate(4)
  tab.run_random_steps(30)
}
