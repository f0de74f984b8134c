import test_tabs { css, open_tab }

test "the stem shows the stripes of the node that faces the viewer" with test_tabs {
  tab = open_tab("/")

  // The third node is white just left of its middle, and green just right of it.
  expect tab.color_at(css(".stage"), 345.0, 442.0).r > 200
  expect tab.color_at(css(".stage"), 368.0, 442.0).r < 80
}
