import test_tabs { css, open_tab }

with test_tabs

test "the page paints a patch of brown mud" {
  tab = open_tab("/")
  colors = List.filled_by(20, i => tab.color_at(css("canvas"), F64(i) * 37.0 + 9.0, 400.0))
  expect colors.all(color => color.a == 255) and colors.count(color => color.r > color.b) > 15
}
