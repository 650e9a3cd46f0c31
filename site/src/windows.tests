// Page tests of the layout in windows of other sizes.
import test_tabs { BrowserTab, css, open_tab }
import ./playing { choose, detail, lay }
import ./rules/geometry { point, side }
import ./sample_twigs { all_astray }

with test_tabs

test "the cellar fills the width of half a phone's screen" {
  tab = open_tab("/?cellar=12")
  tab.resize(412, 380)
  expect tab.bounding_box(css(".stage")).width > 360.0
}

test "in a window of any shape, the whole cellar is big enough to play, and clear of the controls" {
  set_time_limit(120s)
  tab = open_tab("/?cellar=12")
  for width in [320, 412, 568, 656, 657, 900, 1920] {
    for height in [240, 320, 400, 576, 577, 1080] {
      tab.resize(width, height)
      stage = tab.bounding_box(css(".stage"))
      (long, short) = (max(stage.width, stage.height), min(stage.width, stage.height))
      expect (width, height, long >= 256.0) == (width, height, true)

      // The pointer is placed on the floor by this shape.
      expect (long / short).is_near(176.0 / 116.0, 0.01)
      expect not tab.overflows_horizontally(css("html"))
      for part in ["header", ".intro", ".controls"] {
        expect not stage.overlaps(tab.bounding_box(css(part)))
      }
    }
  }
}

// Where the cellar and the buttons are on the page, in windows of each layout.
fn places(tab: BrowserTab) -> List<Text> {
  var found = List<Text>()
  for (width, height) in [(320, 640), (390, 800), (412, 380), (660, 320), (900, 600), (1280, 720)] {
    tab.resize(width, height)
    top = tab.bounding_box(css(".page")).y
    for part in [".stage", ".tools"] {
      box = tab.bounding_box(css(part))
      edges = [box.x, box.y - top, box.width, box.height].map(edge => edge.to_fixed(1))
      found.push("{part} in {width} by {height}: {edges.join(" ")}")
    }

    report = tab.bounding_box(css(".report"))
    for words in tab.bounding_boxes(css(".report :is(strong, span)")) {
      expect report.y < words.y and words.y + words.height < report.y + report.height
    }
  }

  found
}

test "the longest words fit, and move neither the cellar nor the buttons" {
  set_time_limit(120s)
  tab = open_tab("/?cellar=12")
  at_first = places(tab)
  lay(tab, all_astray)
  expect places(tab) == at_first
  for key in ["h", "h", "w", "s"] {
    tab.press(key)
    expect places(tab) == at_first
  }

  choose(tab, point(118, 66))
  expect places(tab) == at_first
  choose(tab, point(118, 41))
  lay(tab, [side(0, 25, 22, 0)])
  expect detail(tab).starts_with("You have no twigs left.") and places(tab) == at_first
}
