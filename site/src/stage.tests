import test_tabs { wait }
import ./pixels { blue, green, red, screen_color }
import ./player { first_flight, year_button }
import ./stored { open_saved }

with test_tabs

test "the garden has a blue sky over green ground" {
  set_time_limit(3m)
  tab = first_flight()
  sky = screen_color(tab, point(750, 130))
  ground = screen_color(tab, point(20, 798))
  expect blue(sky) > red(sky) and green(ground) > blue(ground) > red(ground)
}

test "a full flower shows its nectar, and one that's in bud shows none" {
  set_time_limit(3m)
  tab = first_flight()

  // The wide view is two thirds of life size. These are 40 units into a trumpet and a fuchsia.
  trumpet = screen_color(tab, point(886, 465))
  fuchsia = screen_color(tab, point(920, 203))
  expect trumpet == 0xffc933
  expect blue(fuchsia) > 100
}

test "the mother starts above her nest" {
  set_time_limit(3m)
  tab = first_flight()
  head = screen_color(tab, point(599, 257))
  rim = screen_color(tab, point(640, 381))
  expect red(head) < 40 and green(head) > 120
  expect red(rim) > green(rim) > blue(rim) > 150
}

test "a narrow screen points to the flowers that are off its sides" {
  set_time_limit(3m)
  tab = first_flight()
  tab.resize(390, 800)
  wait(1s)

  // This is level with the sage that's furthest to the left.
  arrow = screen_color(tab, point(18, 647))
  expect arrow == 0x5550d4
}

test "the ground reaches both sides of a screen of any shape" {
  set_time_limit(3m)
  tab = first_flight()
  for width in [150, 300, 480, 700, 1000, 1200, 2400] {
    tab.resize(width, 300)
    wait(300ms)
    for x in [2, width - 3] {
      ground = screen_color(tab, point(F64(x), 298.0))
      expect green(ground) > blue(ground) > red(ground)
    }
  }
}

test "the land is browner in each year, as soon as it's chosen" {
  set_time_limit(3m)
  tab = open_saved([], year: 4)
  tab.set_frame_rate(10)
  wait(2s)
  browns = [1, 2, 3, 4].map(year => {
    tab.click(year_button(year))
    wait(300ms)
    land = screen_color(tab, point(640, 780))
    red(land) - green(land)
  })

  expect browns[0] < 0 < browns[3]
  for i in 1..4 { expect browns[i] > browns[i - 1] + 10 }
}
