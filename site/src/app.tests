import test_tabs { css, open_tab, wait }

with test_tabs

test "the desert is painted" {
  tab = open_tab("/")
  wait(100ms)
  corner = tab.color_at(css("canvas"), 2.0, 2.0)
  expect corner.a == 255 and corner.r > corner.b
}
