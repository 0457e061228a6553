import test_tabs { css, open_tab }

test "the strip has ten buildings, each under its own roof" with test_tabs {
  tab = open_tab("/")
  expect tab.count(css(".lot")) == 10
  expect tab.attribute(css(".lot[data-roof='Row of gables']"), "transform") == "translate(1460 505)"
}
