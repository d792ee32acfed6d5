import test_tabs { becomes_true, css, wait }
import ./pixels { garden, screen_color }
import ./player { first_flight, hold_key, hover_over_chicks, point_for, take_wing, tally, text_of }
import ./rules/plane { point }
import ./stored { open_saved }

with test_tabs

const head_green = 0x11906a

// She starts above Fig, so a meal shows that she has flown down.
test "the keys fly her" {
  set_time_limit(3m)
  tab = first_flight()
  tab.key_down(each("down", "s"))
  expect becomes_true(3s, () => tally(tab, "fed") > 0)
}

test "she stops when the key is let go" {
  set_time_limit(3m)
  tab = first_flight()
  hold_key(tab, "down", 200ms)
  wait(3s)
  expect tally(tab, "fed") == 0
}

test "a thumb flies her from anywhere, and a second finger doesn't interfere" {
  set_time_limit(3m)
  tab = first_flight()
  tab.finger_down(garden(), 200.0, 400.0)
  tab.finger_move(garden(), 200.0, 460.0)
  tab.finger_down(garden(), 900.0, 400.0, finger: 2)
  tab.finger_move(garden(), 900.0, 200.0, finger: 2)
  tab.finger_up(finger: 2)
  expect becomes_true(3s, () => tally(tab, "fed") > 0)
}

test "an interrupted touch lets go" {
  set_time_limit(3m)
  tab = first_flight()
  tab.finger_down(garden(), 200.0, 400.0)
  tab.finger_move(garden(), 200.0, 460.0)
  expect tab.count(css(".stick")) == 1
  tab.cancel_touch()
  wait(3s)
  expect tab.count(css(".stick")) == 0 and tally(tab, "fed") == 0
}

// Her green head starts at (599, 257), and a hold of 0.3 seconds moves it about 19 pixels.
test "each key nudges her its own way" {
  set_time_limit(5m)
  tab = first_flight()
  square = [point(618, 257), point(618, 238), point(599, 238), point(599, 257)]
  for i, key in ["right", "up", "left", "down", "d", "w", "a", "s"] {
    hold_key(tab, key, 300ms)
    wait(600ms)
    expect screen_color(tab, square[i % 4]) == head_green
  }
}

test "in year 4, pointing at a side of the screen takes her from the nest to that side of the garden" {
  set_time_limit(5m)
  (x, head_x) = each((2.0, 105.0), (1277.0, 1175.0))
  tab = open_saved(List.filled(3, (40, 30)), year: 4)
  take_wing(tab)
  hover_over_chicks(tab)
  expect text_of(tab, "#carried") == "Carrying 0 of 60"
  point_for(tab, x, 460.0, 10s)
  expect screen_color(tab, point(head_x, 457.0)) == head_green
}

test "held against the top or the bottom of the garden, she burns 10 sips in 12 seconds" {
  set_time_limit(5m)
  tab = first_flight()
  if each(true, false) { tab.key_down("up") } else { tab.point_at(garden(), 640.0, 795.0) }
  wait(2200ms)
  burned = tally(tab, "burned")
  wait(12s)
  expect tally(tab, "burned") == burned + 10
}

test "a key with Ctrl doesn't fly her, and nor does a mouse that moved while keys were held" {
  set_time_limit(3m)
  tab = first_flight()
  tab.key_down("ctrl")
  hold_key(tab, "down", 2s)
  tab.key_up("ctrl")

  for key in ["up", "down"] { tab.key_down(key) }
  wait(2s)
  point_for(tab, 640.0, 350.0, 2s)
  for key in ["up", "down"] { tab.key_up(key) }
  wait(1s)
  expect tally(tab, "fed") == 0

  point_for(tab, 641.0, 350.0, 3s)
  expect tally(tab, "fed") > 0
}
