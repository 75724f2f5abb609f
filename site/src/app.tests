import test_tabs { css, open_tab }

test "the first family is drawn" with test_tabs {
  tab = open_tab("/")
  expect tab.texts(css("figcaption")) == ["Moss", "Pinch", "Skiff", "Bun", "Stilts", "Pip"]
  expect tab.count(css(".eye")) == 12
}
