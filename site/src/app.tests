import test_tabs { css, open_tab, wait }

with test_tabs

test "the page opens on a wooden boat in blue water" {
  tab = open_tab("/")
  tab.resize(900, 900)
  wait(100ms)
  bow = tab.color_at(css("#bay"), 565.0, 372.0)
  water = tab.color_at(css("#bay"), 100.0, 450.0)
  expect bow.r > bow.b + 50 and water.b > water.r
}
