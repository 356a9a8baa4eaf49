import test_tabs { css, open_tab }

with test_tabs

test "the tongue is indigo" {
  color = open_tab("/").color_at(css("canvas"), 300.0, 400.0)
  expect color.b > color.r + 40
}
