import test_tabs { css, open_tab }

with test_tabs

test "she starts at her door, with her right feeler on the wall and the jar in the dark" {
  tab = open_tab("/")
  expect tab.attribute(css(".cricket"), "transform") == "translate(80.00,97.00) rotate(0.0)"
  expect tab.attribute(css(".touch"), "transform") == "translate(88.00,100.00)"
  expect tab.count(css(".thing.lit")) == 3 and tab.count(css(".jar:not(.lit)")) == 1
}
