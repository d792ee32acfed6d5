// Reading the canvases' colors, for the page tests. A color is a number such as 0xffc933.
import test_tabs { BrowserTab, css }
import ./rules/plane { Point }

// Pixels for each unit of the garden, at 1280 by 800. A close-up is 2.9 times as large.
pub const wide_scale = 2.0 / 3.0
pub const close_up_scale = 2.9 * wide_scale

pub const map_ink = 0x2b3a30

pub fn garden() -> Text { css("#garden") }

fn color_at(tab: BrowserTab, canvas: Str, pixel: Point) -> Int {
  color = tab.color_at(canvas, pixel.x, pixel.y)
  color.r * 0x10000 + color.g * 0x100 + color.b
}

pub fn red(color: Int) -> Int { color >> 16 }

pub fn green(color: Int) -> Int { (color >> 8) & 0xff }

pub fn blue(color: Int) -> Int { color & 0xff }

pub fn screen_color(tab: BrowserTab, pixel: Point) -> Int { color_at(tab, garden(), pixel) }

// These two take a spot in the garden.
pub fn wide_view_color(tab: BrowserTab, at: Point) -> Int { screen_color(tab, at * wide_scale) }

pub fn map_color(tab: BrowserTab, at: Point, map: Str = "#route") -> Int {
  color_at(tab, css(map), at * (tab.bounding_box(css(map)).width / 1920.0))
}
