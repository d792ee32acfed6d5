import test_tabs { BrowserTab, css, role, wait }
import ./player { first_flight, take_wing, tally, text_of }
import ./stored { open_saved }

with test_tabs

test "nothing is burned during a pause, however it begins and ends" {
  set_time_limit(3m)
  tab = first_flight()
  wait(500ms)
  for way in ["button", "p", "escape"] {
    if way == "button" { tab.click("Pause") } else { tab.press(way) }
    wait(2s)
    expect tab.is_visible("Fly on")
    if way == "button" { tab.click("Fly on") } else { tab.press(way) }
    expect not tab.is_visible("Fly on")
  }

  expect tab.texts(role(:timer)) == ["Day 1 · dusk in 1:18"] and tally(tab, "burned") == 2
  wait(2s)
  expect tally(tab, "burned") == 3
}

test "leaving the tab pauses, and lets go of a key that was held" {
  set_time_limit(3m)
  tab = first_flight()
  tab.key_down("down")
  tab.hide()
  tab.show()
  tab.click("Fly on")
  wait(3s)
  expect tally(tab, "fed") == 0
}

test "starting over asks first" {
  set_time_limit(3m)
  tab = open_saved([(40, 30), (20, 25)])
  take_wing(tab)
  tab.click("Pause")
  tab.click("Start the season over")
  tab.click("Cancel")
  tab.click("Fly on")
  expect text_of(tab, "#chick-pip") == "Pip 1.60 g hunger 31"

  tab.click("Pause")
  tab.click("Start the season over")
  tab.click("Start over")
  expect text_of(tab, "h1") == "Hovering for Two Chicks"
  tab.reload()
  expect text_of(tab, "h1") == "Hovering for Two Chicks"
}

test "the sound stays off after a reload" {
  set_time_limit(3m)
  tab = first_flight()
  tab.click("Mute")
  tab.reload()
  tab.click("Take wing")
  expect tab.is_visible("Unmute")
  tab.press("m")
  expect tab.is_visible("Mute")
}

test "holding Escape pauses, and stays paused" {
  set_time_limit(3m)
  tab = first_flight()
  tab.key_down("escape")
  tab.key_repeat("escape")
  expect tab.is_visible("Fly on")
}

test "P resumes after a click on the dialog's words" {
  set_time_limit(3m)
  tab = first_flight()
  tab.press("p")
  tab.click(css("dialog h2"))
  tab.press("p")
  expect not tab.is_visible("Fly on")
}

test "a shortcut acts once for each press, however long it's held and wherever the focus is" {
  set_time_limit(5m)
  (key, repeats) = (each("p", "escape", "m"), each(0, 3))
  tab = first_flight()
  for (is_paused, is_on_words) in [(false, false), (true, false), (true, true)] {
    if is_paused and not tab.is_visible("Fly on") { tab.click("Pause") }
    if is_on_words { tab.click(css("dialog h2")) }
    was_muted = is_muted(tab)

    // With Ctrl, it's the browser's shortcut.
    if key != "escape" { tab.press("ctrl+{key}") }
    expect tab.is_visible("Fly on") == is_paused and is_muted(tab) == was_muted

    tab.key_down(key)
    for _ in 0..repeats { tab.key_repeat(key) }
    tab.key_up(key)
    expect (tab.is_visible("Fly on"), is_muted(tab))
      == if key == "m" { (is_paused, not was_muted) } else { (not is_paused, was_muted) }
  }
}

fn is_muted(tab: BrowserTab) -> Bool { tab.stored(:local, "muted") == "true" }
