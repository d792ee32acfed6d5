import test_tabs { BoundingBox, BrowserTab, css, open_blank_tab, open_tab, wait }
import ./pixels { garden }
import ./player { text_of, year_button }
import ./stored { open_ending, open_saved }

with test_tabs

fn spans(outer: BoundingBox, inner: BoundingBox) -> Bool {
  outer.x <= inner.x and inner.x + inner.width <= outer.x + outer.width
}

fn encloses(outer: BoundingBox, inner: BoundingBox) -> Bool {
  spans(outer, inner) and outer.y <= inner.y and inner.y + inner.height <= outer.y + outer.height
}

fn expect_card_to_fit(tab: BrowserTab) {
  card = tab.bounding_box(css(".story"))
  expect encloses(tab.bounding_box(garden()), card)
  expect encloses(card, tab.bounding_box(css("h1")))
  expect encloses(card, tab.bounding_box(css(".story .primary")))
  expect tab.bounding_boxes(css(".story :is(p, li, th, td, dd)")).all(part => spans(card, part))
  expect not tab.overflows_horizontally(css(".story, .story :is(div, h1, button, th, td)"))
}

test "a first visit on a phone held sideways shows the game's name and its button" {
  set_time_limit(3m)
  tab = open_tab("/")
  tab.resize(667, 300)
  tab.reload()
  expect tab.texts(css("h1, .story .primary")) == ["Hovering for Two Chicks", "Take wing"]
  expect_card_to_fit(tab)
}

test "the ending opens on a phone with its heading, its button and every column" {
  set_time_limit(3m)
  (width, height) = each((667, 300), (740, 360), (320, 568))
  tab = open_ending()
  tab.resize(width, height)
  tab.reload()
  expect tab.texts(css("h1, .story .primary")) == ["An empty nest", "Raise another brood"]
  expect tab.texts(css("thead th")) == ["Day", "Dockings", "Sipped", "Burned", "Fed"]
  expect_card_to_fit(tab)
}

// These lie on both sides of each size at which the styles change.
const screens = [
  (568, 300), (568, 567), (700, 561), (701, 300), (701, 560), (701, 561), (900, 600), (1280, 800),
]

test "every card opens with its heading and button in view, and nothing cut off at a side" {
  set_time_limit(5m)

  // A dry year's first card and its longest later one have the most to say.
  (year, days) = each((1, 0), (1, 1), (1, 2), (1, 3), (1, 4), (1, 5), (4, 0), (4, 3))
  tab = open_saved(List.filled(days, (444, 444)), year: year)
  for (long, short) in screens {
    for (width, height) in [(long, short), (short, long)] {
      tab.resize(width, height)
      tab.reload()
      expect_card_to_fit(tab)
    }
  }
}

test "the rest of a card scrolls into view, while its heading and button stay" {
  set_time_limit(3m)
  tab = open_ending()
  tab.resize(568, 300)
  text = css(".story-text")
  expect not encloses(tab.bounding_box(text), tab.bounding_box(css("#score")))
  tab.scroll_by(text, 0, 2000)
  wait(500ms)
  expect tab.bounding_box(text).overlaps(tab.bounding_box(css("#score")))
  expect_card_to_fit(tab)
}

test "on the smallest phones, any of the four years can be chosen by touch or by the keys" {
  set_time_limit(3m)
  (width, height) = each((320, 568), (568, 300))
  tab = open_blank_tab()
  tab.add_touch_screen()
  tab.resize(width, height)
  standings = List.filled(4, `{"best":888,"has_mark":true}`).join(",")
  tab.store(:local, "records", "\{\"last_open\":4,\"standings\":[{standings}]}")
  tab.visit("/")
  expect_card_to_fit(tab)
  middle = tab.bounding_box(css(".story-text"))
  for box in tab.bounding_boxes(css("#years label")) {
    expect encloses(middle, box) and min(box.width, box.height) >= 44.0
  }

  expect tab.count(css(".star")) == 4 and not tab.overflows_horizontally(css("#years label"))
  tab.press("shift+tab")
  for year in 2..=4 {
    tab.press("right")
    expect text_of(tab, "#year") == "Year {year}" and tab.is_checked(year_button(year))
  }

  for year in [1, 4, 2, 3] {
    tab.tap(year_button(year))
    expect text_of(tab, "#year") == "Year {year}" and tab.is_checked(year_button(year))
    expect_card_to_fit(tab)
  }
}
