import test_tabs { css, open_tab, wait }

with test_tabs

test "the garden has a blue sky over green ground" {
  tab = open_tab("/")
  wait(100ms)
  sky = tab.color_at(css("#garden"), 750.0, 130.0)
  ground = tab.color_at(css("#garden"), 20.0, 798.0)
  expect sky.b > sky.r and ground.g > ground.b > ground.r
}

test "a full flower shows its nectar, and one that's in bud shows none" {
  tab = open_tab("/")
  wait(100ms)

  // The wide view is two thirds of life size. These are 40 units into a trumpet and a fuchsia.
  trumpet = tab.color_at(css("#garden"), 886.0, 465.0)
  fuchsia = tab.color_at(css("#garden"), 920.0, 203.0)
  expect trumpet.r > 240 and 160 < trumpet.g < 200 and trumpet.b < 70
  expect fuchsia.b > 100
}

test "the mother starts above her nest" {
  tab = open_tab("/")
  wait(100ms)
  head = tab.color_at(css("#garden"), 495.0, 271.0)
  rim = tab.color_at(css("#garden"), 640.0, 381.0)
  expect head.r < 40 and head.g > 120
  expect rim.r > rim.g > rim.b > 150
}
