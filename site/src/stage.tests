import test_tabs { wait }
import ./player { garden, first_flight, open_saved, year_button }

with test_tabs

test "the garden has a blue sky over green ground" {
  set_time_limit(3m)
  tab = first_flight()
  sky = tab.color_at(garden(), 750.0, 130.0)
  ground = tab.color_at(garden(), 20.0, 798.0)
  expect sky.b > sky.r and ground.g > ground.b > ground.r
}

test "a full flower shows its nectar, and one that's in bud shows none" {
  set_time_limit(3m)
  tab = first_flight()

  // The wide view is two thirds of life size. These are 40 units into a trumpet and a fuchsia.
  trumpet = tab.color_at(garden(), 886.0, 465.0)
  fuchsia = tab.color_at(garden(), 920.0, 203.0)
  expect (trumpet.r, trumpet.g, trumpet.b) == (0xff, 0xc9, 0x33)
  expect fuchsia.b > 100
}

test "the mother starts above her nest" {
  set_time_limit(3m)
  tab = first_flight()
  head = tab.color_at(garden(), 599.0, 257.0)
  rim = tab.color_at(garden(), 640.0, 381.0)
  expect head.r < 40 and head.g > 120
  expect rim.r > rim.g > rim.b > 150
}

test "a narrow screen points to the flowers that are off its sides" {
  set_time_limit(3m)
  tab = first_flight()
  tab.resize(390, 800)
  wait(1s)

  // This is level with the sage that's furthest to the left.
  arrow = tab.color_at(garden(), 18.0, 647.0)
  expect (arrow.r, arrow.g, arrow.b) == (0x55, 0x50, 0xd4)
}

test "the ground reaches both sides of a screen of any shape" {
  set_time_limit(3m)
  tab = first_flight()
  for width in [150, 300, 480, 700, 1000, 1200, 2400] {
    tab.resize(width, 300)
    wait(300ms)
    for x in [2, width - 3] {
      ground = tab.color_at(garden(), F64(x), 298.0)
      expect ground.g > ground.b > ground.r
    }
  }
}

test "the land is browner in each year, as soon as it's chosen" {
  set_time_limit(3m)
  tab = open_saved([], year: 4)
  tab.set_frame_rate(10)
  wait(2s)
  browns = [1, 2, 3, 4].map(year => {
    tab.click(year_button(year))
    wait(300ms)
    land = tab.color_at(garden(), 640.0, 780.0)
    land.r - land.g
  })

  expect browns[0] < 0 < browns[3]
  for i in 1..4 { expect browns[i] > browns[i - 1] + 10 }
}
