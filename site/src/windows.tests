// Page tests of the layout in windows of other sizes.
import test_tabs { css, open_tab }

with test_tabs

test "the cellar fills the width of half a phone's screen" {
  tab = open_tab("/?cellar=12")
  tab.resize(412, 380)
  expect tab.bounding_box(css(".stage")).width > 360.0
}

test "in a window of any shape, the whole cellar is big enough to play, and clear of the controls" {
  set_time_limit(120s)
  tab = open_tab("/?cellar=12")
  for width in [320, 412, 568, 656, 657, 900, 1920] {
    for height in [240, 320, 400, 576, 577, 1080] {
      tab.resize(width, height)
      stage = tab.bounding_box(css(".stage"))
      (long, short) = (max(stage.width, stage.height), min(stage.width, stage.height))
      expect (width, height, long >= 256.0) == (width, height, true)

      // The pointer is placed on the floor by this shape.
      expect (long / short).is_near(176.0 / 116.0, 0.01)
      expect not tab.overflows_horizontally(css("html"))
      for part in ["header", ".intro", ".controls"] {
        expect not stage.overlaps(tab.bounding_box(css(part)))
      }
    }
  }
}
