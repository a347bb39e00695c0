import test_tabs { css, open_tab }

test "the landscape is painted from edge to edge" with test_tabs {
  tab = open_tab("/")
  for (x, y) in [(2.0, 2.0), (1197.0, 2.0), (2.0, 797.0), (1197.0, 797.0)] {
    expect tab.color_at(css("canvas"), x, y).a == 255
  }
}
