import test_tabs { BoundingBox, BrowserTab, becomes_true, css, open_blank_tab, role, wait }
import ./player { fly_again, make_cheap, text_of }

with test_tabs

fn open_phone() -> BrowserTab {
  tab = open_blank_tab()
  tab.add_touch_screen()
  tab.visit("/")
  tab
}

// Flies until 0.2 seconds before dusk, and leaves the screen at 390 by 800.
fn fly_nearly_to_dusk(tab: BrowserTab) {
  make_cheap(tab)
  tab.press("enter")
  wait(78s)
  tab.resize(390, 800)
  tab.set_frame_rate(20)
  expect becomes_true(3s, () => tab.has_text(role(:timer), "dusk in 0:01"))
  wait(800ms)
  expect tab.is_visible("Pause")
}

fn nudge(tab: BrowserTab, x: F64, y: F64, time: Duration) {
  tab.finger_down(css("main"), x, y)
  tab.finger_move(css("main"), x + 10.0, y)
  wait(time)
  tab.finger_up()
}

test "a thumb that's nudging her as dusk falls doesn't skip dusk's page, but a later tap does" {
  set_time_limit(5m)
  (delay, time) = each((0ms, 500ms), (0ms, 3s), (300ms, 0ms))
  tab = open_phone()
  fly_nearly_to_dusk(tab)
  wait(delay)
  nudge(tab, 280.0, 670.0, time)
  expect text_of(tab, "h1") == "Dusk, day 1"

  wait(max(2200ms - delay - time, 0ms))
  expect text_of(tab, "h1") == "Dusk, day 1"
  tab.tap("Sleep until dawn")
  expect text_of(tab, "h1") == "Day 2 of 5"
}

fn touch(tab: BrowserTab, button: BoundingBox, time: Duration) {
  nudge(tab, button.x + button.width / 2.0, button.y + button.height / 2.0, time)
}

fn expect_nothing_pressed(tab: BrowserTab) {
  expect text_of(tab, "h1") == "Dusk, day 1" and tab.is_focused("Sleep until dawn")
  expect tab.count(css("dialog")) == 0 and tab.downloads().is_empty()
}

// This finds the buttons on the page, so it covers any that's added.
test "no touch that begins in flight, or in dusk's first second, presses any of its buttons" {
  set_time_limit(10m)
  tab = open_phone()
  fly_nearly_to_dusk(tab)
  wait(2s)
  buttons = tab.bounding_boxes(css("button"))
  expect buttons.size >= 4
  for button in buttons {
    fly_again(tab)
    fly_nearly_to_dusk(tab)

    // These begin 0.2 seconds before dusk, and 0.1, 0.5 and 0.9 seconds after it.
    for ms in [300, 400, 400, 400] {
      touch(tab, button, Duration.from_ms(ms))
      expect_nothing_pressed(tab)
    }

    wait(1s)
    expect_nothing_pressed(tab)
  }

  tab.tap("Enlarge the map")
  tab.tap("Close the map")
  expect tab.count(css("dialog")) == 0
}

test "a touch that begins on the pause button presses nothing that takes its place" {
  set_time_limit(5m)
  tab = open_phone()
  fly_nearly_to_dusk(tab)
  tab.finger_down("Pause", 8.0, 8.0)
  wait(400ms)
  tab.finger_up()
  wait(1s)
  expect_nothing_pressed(tab)
}

test "the mouse and the keys work as soon as dusk falls, even just after a thumb has lifted" {
  set_time_limit(5m)
  tab = open_phone()
  fly_nearly_to_dusk(tab)
  nudge(tab, 280.0, 670.0, 300ms)
  expect_nothing_pressed(tab)
  if each(false, true) { tab.press("enter") } else { tab.click("Sleep until dawn") }
  expect text_of(tab, "h1") == "Day 2 of 5"
}
