import test_tabs { css, open_tab }

test "the sheet has both outlines of every form" with test_tabs {
  expect open_tab("/").count(css(".picture")) == 30
}
