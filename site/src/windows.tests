// Page tests of the layout in windows of other sizes.
import test_tabs { css, open_tab }

with test_tabs

test "the cellar fills the width of half a phone's screen" {
  tab = open_tab("/?cellar=12")
  tab.resize(412, 380)
  expect tab.bounding_box(css(".stage")).width > 360.0
}
