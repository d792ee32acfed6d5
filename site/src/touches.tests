import test_tabs { BrowserTab, becomes_true, css, open_blank_tab, role, wait }
import ./player { text_of }

with test_tabs

fn open_phone() -> BrowserTab {
  tab = open_blank_tab()
  tab.add_touch_screen()
  tab.visit("/")
  tab
}

// Flies until 0.2 seconds before dusk, and leaves the screen at 390 by 800.
fn fly_nearly_to_dusk(tab: BrowserTab) {
  tab.resize(320, 200)
  tab.set_frame_rate(4)
  tab.press("enter")
  wait(78s)
  tab.resize(390, 800)
  tab.set_frame_rate(20)
  expect becomes_true(3s, () => tab.has_text(role(:timer), "dusk in 0:01"))
  wait(800ms)
  expect tab.is_visible("Pause")
}

fn nudge(tab: BrowserTab, x: F64, y: F64, time: Duration) {
  tab.finger_down(css("main"), x, y)
  tab.finger_move(css("main"), x + 10.0, y)
  wait(time)
  tab.finger_up()
}

test "a thumb that's nudging her as dusk falls doesn't skip dusk's page, but a later tap does" {
  set_time_limit(5m)
  (delay, time) = each((0ms, 500ms), (0ms, 3s), (300ms, 0ms))
  tab = open_phone()
  fly_nearly_to_dusk(tab)
  wait(delay)
  nudge(tab, 280.0, 670.0, time)
  expect text_of(tab, "h1") == "Dusk, day 1"

  wait(max(2200ms - delay - time, 0ms))
  expect text_of(tab, "h1") == "Dusk, day 1"
  tab.tap("Sleep until dawn")
  expect text_of(tab, "h1") == "Day 2 of 5"
}
