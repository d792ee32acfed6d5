import test_tabs { css, open_tab, wait }

with test_tabs

test "the garden has a blue sky over green ground" {
  tab = open_tab("/")
  wait(100ms)
  sky = tab.color_at(css("#garden"), 1000.0, 130.0)
  ground = tab.color_at(css("#garden"), 20.0, 798.0)
  expect sky.b > sky.r and ground.g > ground.b > ground.r
}
