import test_tabs { BrowserTab, css }
import ../pixels { wide_view_color }
import ../player { sip_from, take_wing, text_of }
import ../rules/pilot { sage_a, sage_b, trumpet }
import ../rules/season { Season }
import ../stored { open_saved }

with test_tabs

const yellow = 0xfff04d
const green = 0x146b46

// The badges under day 1's three trumpets and three sages, wherever the wind has them.
fn badges_shown(tab: BrowserTab, year: Int) -> Text {
  Season(year: year)
    .next_morning().world.flowers
    .map(flower => {
      colors =
        List.filled_by(7, i => wide_view_color(tab, flower.home + point(F64(i - 3) * 5.0, 62.0)))
      if colors.has(green) { "✓" } else if colors.has(yellow) { "◆" } else { "." }
    })
    .join("")
}

// Looks along her crown, given where the tip of her bill is. She may be facing either way.
fn is_dusted(tab: BrowserTab, tip: Point) -> Bool {
  for behind in 88..108 by 2 {
    if [-1, 1].any(side => wide_view_color(tab, tip + point(F64(side * behind), -13)) == yellow) {
      return true
    }
  }

  false
}

test "the badges, her head and the gauge follow each sip, except in year 1" {
  set_time_limit(8m)
  year = each(1, 2)
  tab = open_saved([], year: year)
  take_wing(tab)
  expect text_of(tab, "#pollen") == if year == 1 { "" } else { "Pollen none" }
  expect badges_shown(tab, year) == "......" and not is_dusted(tab, point(1006, 390))

  for (index, kind, expected) in [
    (sage_a, "Blue sage", "....◆◆"),
    (sage_b, "Blue sage", "...◆✓◆"),
    (trumpet, "Trumpet vine", ".◆◆.✓."),
  ] {
    sip_from(tab, year, index)
    expect (text_of(tab, "#pollen"), badges_shown(tab, year), is_dusted(tab, point(960, 60)))
      == if year == 1 { ("", "......", false) } else { ("Pollen {kind}", expected, true) }
  }

  tab.resize(300, 568)
  expect not tab.overflows_horizontally(css(".panel"))
}
