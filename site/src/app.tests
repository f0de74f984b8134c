import test_tabs { css, open_tab }

test "the first plant's leaves are shown" with test_tabs {
  tab = open_tab("/")
  expect tab.count(css("canvas")) == 4
  expect tab.name_of(css("canvas:last-child")) == "Marbled, 4 of 16 cells white"
}
