// Things that a player does and reads, for the page tests.
import test_tabs { BrowserTab, css, open_tab, wait }
import ./pixels { close_up_scale, garden, wide_scale, wide_view_color }
import ./rules/plane { point }
import ./rules/season { Season }
import ./rules/world { World }

// Starts the day, and waits two seconds for the wide view.
pub fn take_wing(tab: BrowserTab) {
  tab.set_frame_rate(10)
  tab.click("Take wing")
  wait(2s)
}

pub fn first_flight() -> BrowserTab {
  tab = open_tab("/")
  take_wing(tab)
  tab
}

pub fn point_for(tab: BrowserTab, x: F64, y: F64, time: Duration) {
  tab.point_at(garden(), x, y)
  wait(time)
}

pub fn hold_key(tab: BrowserTab, key: Str, time: Duration) {
  tab.key_down(key)
  wait(time)
  tab.key_up(key)
}

// Goes to the mouth of the trumpet that's right of the nest, and then down its tube.
pub fn drain_trumpet(tab: BrowserTab) {
  point_for(tab, 850.0, 462.0, 2s)
  for i in 1..=8 {
    point_for(tab, 850.0 + 21.0 * F64(i), 468.0 + 3.0 * F64(i), 300ms)
  }

  wait(600ms)
}

// From the wide view of year 1, this fetches a trumpet's nectar and feeds it to Fig.
pub fn feed_a_trumpet(tab: BrowserTab) {
  drain_trumpet(tab)

  // She goes up into the open for the wide view, and then down to Fig's side of the nest.
  point_for(tab, 640.0, 20.0, 3s)
  point_for(tab, 666.0, 345.0, 4s)
  tab.press("up")
}

// On day 1, points this deep in a flower. The view has to have closed in from the wide one, with
// the pointer 15 in front of its mouth.
pub fn point_into(tab: BrowserTab, year: Int, index: Int, depth: Int, time: Duration) {
  tube = Season(year: year).next_morning().world.flowers[index].tube()
  start = tube.point_at(-15)

  // Her downdraft holds the blossom about this far from where it is in still air.
  sag = point(0, 8)
  pixel = start * wide_scale + (tube.point_at(F64(depth)) - start + sag) * close_up_scale
  point_for(tab, pixel.x, pixel.y, time)
}

pub fn approach(tab: BrowserTab, year: Int, index: Int) {
  pixel = Season(year: year).next_morning().world.flowers[index].tube().point_at(-15) * wide_scale
  point_for(tab, pixel.x, pixel.y, 5s)
}

// From the wide view on day 1, eases her into a flower until she sips, and then goes back up into
// the open, to (960, 60).
pub fn sip_from(tab: BrowserTab, year: Int, index: Int) {
  approach(tab, year, index)
  sipped = tally(tab, "sipped")
  for depth in 0..70 by 8 {
    if tally(tab, "sipped") > sipped { break }
    point_into(tab, year, index, depth, 400ms)
  }

  expect tally(tab, "sipped") > sipped
  point_for(tab, 640.0, 40.0, 5s)
}

// How much gold the wide view shows in each of day 2's flowers. Only a full one has any halfway in.
pub fn nectar_shown(tab: BrowserTab, year: Int) -> Text {
  levels = World(2, Season().brood(), year: year).flowers.map(flower => {
    halfway = flower.tube().point_at(0.6 * flower.species.length)
    if wide_view_color(tab, halfway) == 0xffc933 { "full" } else { "low" }
  })

  levels.join(" ")
}

pub fn hover_over_chicks(tab: BrowserTab) { point_for(tab, 640.0, 350.0, 3s) }

pub fn year_button(year: Int) -> Text { css("#year-{year}") }

pub fn years_shown(tab: BrowserTab) -> Text { text_of(tab, "#years label") }

pub fn chosen_year(tab: BrowserTab) -> Text { text_of(tab, "#years label:has(:checked) b") }

pub fn starred_years(tab: BrowserTab) -> Text { text_of(tab, "#years label:has(.star) b") }

pub fn start_over(tab: BrowserTab) {
  for button in ["Take wing", "Pause", "Start the season over", "Start over"] { tab.click(button) }
}

pub fn fly_again(tab: BrowserTab) {
  for button in ["Fly this day again", "Fly it again"] { tab.click(button) }
}

pub fn text_of(tab: BrowserTab, selector: Str) -> Text { tab.texts(css(selector)).join(" | ") }

// The number before a word such as "sipped" in the nectar gauge.
pub fn tally(tab: BrowserTab, word: Str) -> Int {
  text = text_of(tab, "#tally")
  words = text.split(' ').list()
  at = words.find(word) else panic("the tally has no such word")
  words[at - 1].to_int() else panic("the tally has no number there")
}

// Time passes much more quickly in a tiny window with few frames.
pub fn make_cheap(tab: BrowserTab) {
  tab.resize(320, 200)
  tab.set_frame_rate(4)
}

pub fn wait_for_dusk(tab: BrowserTab) {
  make_cheap(tab)
  wait(85s)
  tab.resize(1280, 800)
}

pub fn idle_until_dusk(tab: BrowserTab) {
  tab.click("Take wing")
  wait_for_dusk(tab)
}
