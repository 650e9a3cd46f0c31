// Page tests of the forecast.
import test_tabs { open_tab }
import ./playing { headline, lay }
import ./rules/geometry { Side, side }
import ./sample_twigs { all_astray, deep_and_astray, half_done, one_astray }

with test_tabs

fn forecast_for(depth: Int, twigs: [Side]) -> Text {
  tab = open_tab("/?cellar={depth}")
  lay(tab, twigs)
  headline(tab)
}

test "the forecast tells of crumbs that are out of order" {
  expect forecast_for(7, one_astray)
    == "Her route passes all 3 crumbs. Crumb 3 comes before crumb 2."
}

test "the forecast follows her route past a web" {
  expect forecast_for(57, deep_and_astray)
    == "Her route passes 6 of 7 crumbs, and 1 web. Crumb 7 comes before crumb 4."
  expect forecast_for(12, all_astray)
    == "Her route passes all 8 crumbs, and 2 webs. Crumb 8 comes before crumb 7."
}

test "a gap in the numbers adds nothing to the forecast" {
  expect forecast_for(12, half_done) == "Her route passes 7 of 8 crumbs, and 2 webs."
}

// She comes to these crumbs in another order than the cellar lists them.
test "the forecast says nothing of order in an unordered cellar" {
  expect forecast_for(3, [side(0, 33, 24, 24), side(128, 100, 144, 76)])
    == "Her route passes all 5 crumbs."
}
