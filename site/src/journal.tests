import test_tabs { BrowserTab, css, open_blank_tab, wait }
import ./pixels { blue, map_color, map_ink, red }
import ./player {
  approach, drain_trumpet, feed_a_trumpet, first_flight, idle_until_dusk, nectar_shown, point_for,
  point_into, sip_from, take_wing, tally, text_of, wait_for_dusk,
}
import ./rules/pilot { sage_a, sage_b, sage_c, trumpet }
import ./rules/plane { point }
import ./stored { open_saved, saved_season }

with test_tabs

test "a day of one docking and one meal is drawn and added up" {
  set_time_limit(5m)
  tab = first_flight()
  feed_a_trumpet(tab)
  wait_for_dusk(tab)
  wait(1s)

  // The meal ends after 12 seconds. That would burn ten sips, but darting down saves her one.
  expect text_of(tab, "#summary") == "1 docking and 1 meal" and text_of(tab, "#pollinated") == ""
  expect text_of(tab, "#sips-in") == "At dawn 15 Sipped 17 In all 32"
  expect text_of(tab, "#sips-out") == "Fed 23 Burned 9 Carried 0 In all 32"
  expect text_of(tab, ".weight") == "Pip ate 0 sips 1.00 g | Fig ate 23 sips 1.23 g"
  expect text_of(tab, "footer") == "Sleep until dawn Fly this day again Save the picture"

  // She flew from (1006, 390) to (1275, 693), and only that trumpet has a number over it.
  paper = 0xf6ecd2
  expect blue(map_color(tab, point(1221, 632))) < 40 and map_color(tab, point(1221, 600)) == paper
  expect map_color(tab, point(1305, 610)) == map_ink and map_color(tab, point(345, 690)) == paper

  tab.click("Save the picture")
  wait(1s)
  expect tab.downloads().map(file => file.name) == ["route-day-1.png"]

  tab.click("Sleep until dawn")
  expect text_of(tab, "h1") == "Day 2 of 5"
  take_wing(tab)
  expect text_of(tab, "#tally") == "0 at dawn + 0 sipped − 0 burned − 0 fed"
  expect text_of(tab, "#chick-fig") == "Fig 1.23 g hunger 31"

  tab.reload()
  expect text_of(tab, "h1") == "Day 2 of 5"
}

test "dusk shows and counts what she pollinated, and just those flowers are full at dawn" {
  set_time_limit(8m)
  tab = open_saved([], year: 2)
  take_wing(tab)
  for index in [sage_a, sage_b, sage_c, trumpet, sage_a] { sip_from(tab, 2, index) }
  wait_for_dusk(tab)
  expect text_of(tab, "#pollinated") == "2 flowers pollinated"

  // These are just under sages A, B and C, and the trumpet.
  spots = [point(640, 794), point(350, 884), point(740, 1014), point(1260, 804)]
  expect spots.map(at => map_color(tab, at) == 0x146b46) == [false, true, true, false]

  tab.click("Sleep until dawn")
  for _ in 0..2 {
    expect text_of(tab, "#year, h1, #yesterday")
      == "Year 2 | Day 2 of 5 | Yesterday she pollinated 2 flowers."
    take_wing(tab)
    expect text_of(tab, "#pollen") == "Pollen none"
    expect nectar_shown(tab, 2) == "low low low low full full full full"
    tab.reload()
  }
}

test "the map's title is clear of a route along the very top and bottom of the garden" {
  set_time_limit(5m)
  tab = first_flight()
  for (x, y) in [(500.0, 60.0), (780.0, 60.0), (680.0, 799.0), (500.0, 799.0)] {
    point_for(tab, x, y, 3s)
  }

  wait_for_dusk(tab)

  // The title's letters are the only black ink in the middle of the page, and the route is gold.
  var lettered = List<Int>(), flown = List<Int>()
  for y in 40..1200 by 5 {
    if 130 < y < 1060 { continue }
    colors = List.filled_by(20, i => map_color(tab, point(900.0 + 3.0 * F64(i), F64(y))))
    if colors.has(map_ink) { lettered.push(y) }
    if colors.all(color => red(color) > 100 and blue(color) < 60) { flown.push(y) }
  }

  expect flown == [90, 1080]
  expect lettered.size >= 3 and lettered.all(y => y > 1130)
}

test "on a phone, the map can be enlarged until its numbers are 14 pixels high, and moved about" {
  set_time_limit(5m)
  tab = first_flight()
  drain_trumpet(tab)
  tab.press("up")
  wait_for_dusk(tab)
  large = css("#large-route")
  for (width, height) in [(320, 568), (568, 300)] {
    tab.resize(width, height)
    tab.click("Enlarge the map")
    wait(1s)

    // At half of its full size, a number that's written 28 high is 14.
    box = tab.bounding_box(large)
    expect box.width.is_near(960.0, 1.0)
    expect map_color(tab, point(1305, 610), map: "#large-route") == map_ink
    tab.press("right")
    wait(1s)
    expect tab.bounding_box(large).x < box.x

    if width < height { tab.click("Close the map") } else { tab.press("escape") }
    expect tab.count(large) == 0 and tab.is_enabled("Sleep until dawn")
  }
}

// How many numbers the map has round a flower, where they stand on a grid that's 52 apart.
fn numbers_round(tab: BrowserTab, x: F64, y: F64) -> Int {
  var found = 0
  for row in -3..=1 {
    for column in -2..=2 {
      at = point(x + 52.0 * F64(column) + 15.0, y - 80.0 + 52.0 * F64(row))
      if map_color(tab, at) == map_ink { found += 1 }
    }
  }

  found
}

test "a whole day in one trumpet is one docking, at dusk, on the map and in the ending's table" {
  set_time_limit(8m)
  tab = open_saved([], year: 2)
  take_wing(tab)
  approach(tab, 2, trumpet)
  for depth in 0..=64 by 8 { point_into(tab, 2, trumpet, depth, 400ms) }
  wait(1s)
  expect text_of(tab, "#advice") == "This one’s drained. Move on, and let it refill."

  // A key takes over from the mouse, which would drag her out as the window changes size.
  tab.press("up")
  wait_for_dusk(tab)
  wait(1s)
  expect text_of(tab, "#summary") == "1 docking and 0 meals"
  expect numbers_round(tab, 1260.0, 760.0) == 1

  tab.resize(320, 200)
  for _ in 2..=5 {
    for button in ["Sleep until dawn", "Take wing"] { tab.click(button) }
    wait(81s)
  }

  tab.click("Sleep until dawn")
  expect tab.texts(css("tbody tr"))[0].starts_with("1 1 28 ")
}

test "three quick drinks from one trumpet are three dockings, and a dry dip is none" {
  set_time_limit(5m)
  tab = first_flight()
  approach(tab, 1, trumpet)
  for depth in [24, 36, 48, 3] {
    sipped = tally(tab, "sipped")
    point_into(tab, 1, trumpet, depth, 1s)
    expect text_of(tab, "#advice") != "Follow the dots in through the mouth, slowly."
    point_into(tab, 1, trumpet, -30, 1s)
    expect text_of(tab, "#advice") == "Follow the dots in through the mouth, slowly."
    expect (tally(tab, "sipped") > sipped) == (depth > 3)
  }

  tab.press("up")
  wait_for_dusk(tab)
  wait(1s)
  expect text_of(tab, "#summary") == "3 dockings and 0 meals"
  expect numbers_round(tab, 1290.0, 690.0) == 3
}

test "the picture is named for its day, and is full size even in a tiny window" {
  set_time_limit(5m)
  tab = open_saved([(40, 30), (50, 45)])
  idle_until_dusk(tab)
  tab.resize(320, 200)
  tab.click("Save the picture")
  wait(1s)

  // A PNG's header has its width at byte 16, and its height at byte 20.
  expect tab.downloads().map(file => (file.name, file.body.be32(16), file.body.be32(20)))
    == [("route-day-3.png", 1920, 1200)]
}

// The page's layout.

// Whether all of these are wholly on the screen, and not behind the footer.
fn are_above_footer(tab: BrowserTab, selector: Str) -> Bool {
  footer = tab.bounding_box(css("footer"))
  tab.bounding_boxes(css(selector)).all(box => 0.0 <= box.y <= footer.y - box.height)
}

fn expect_dusk_to_fit(tab: BrowserTab, width: Int, height: Int) {
  expect are_above_footer(tab, "h1") and tab.is_focused("Sleep until dawn")
  for box in tab.bounding_boxes(css("footer button")) {
    expect 0.0 <= box.x <= F64(width) - box.width and 0.0 <= box.y <= F64(height) - box.height
  }

  expect not tab.overflows_horizontally(css(".evening, footer button"))
}

test "dusk opens with its heading and its button in view on the smallest screens" {
  set_time_limit(5m)
  (width, height) = each((568, 300), (300, 568))
  tab = open_saved([], year: each(1, 4))
  take_wing(tab)
  tab.resize(width, height)
  tab.set_frame_rate(4)
  wait(80s)
  for box in [css("h1"), "Sleep until dawn", "Enlarge the map"].map(
    target => tab.bounding_box(target)
  ) {
    expect 0.0 <= box.y <= F64(height) - box.height
  }
}

test "on the smallest phones, dusk fits, and the day can be flown again by touch or by the keys" {
  set_time_limit(8m)
  (width, height) = each((320, 568), (568, 300))
  tab = open_blank_tab()
  tab.add_touch_screen()
  tab.resize(width, height)
  tab.store(:local, "season", saved_season(List.filled(4, (40, 30)), year: 4))
  tab.visit("/")
  tab.set_frame_rate(4)
  for uses_keys in [false, true] {
    if uses_keys { tab.press("enter") } else { tab.tap("Take wing") }
    wait(82s)
    expect_dusk_to_fit(tab, width, height)
    if uses_keys { tab.press("end") } else { tab.scroll_by(css(".evening"), 0, 2000) }
    wait(1s)
    expect tab.count(css(".weight")) == 2 and are_above_footer(tab, ".weight, .growth")

    if uses_keys {
      for key in ["tab", "enter", "tab", "enter"] { tab.press(key) }
    } else {
      for button in ["Fly this day again", "Fly it again"] { tab.tap(button) }
    }

    expect text_of(tab, "h1") == "Day 5 of 5" and tab.is_focused("Take wing")
  }
}

test "dusk's buttons leave its heading in view on larger screens too" {
  set_time_limit(5m)
  tab = open_saved([], year: 4)
  idle_until_dusk(tab)
  for (long, short) in [(568, 300), (568, 567), (701, 300), (701, 561), (702, 701), (1024, 768)] {
    for (width, height) in [(long, short), (short, long)] {
      tab.resize(width, height)
      expect_dusk_to_fit(tab, width, height)
    }
  }
}
