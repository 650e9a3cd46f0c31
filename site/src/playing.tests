// Steps that the page tests share.
import test_tabs { BrowserTab, css }
import ./rules/geometry { Point, Side }

pub fn choose(tab: BrowserTab, peg: Point) { tab.press_in("Peg at {peg.x}, {peg.y}", "enter") }

pub fn lay(tab: BrowserTab, twigs: [Side]) {
  for twig in twigs {
    choose(tab, twig.from)
    choose(tab, twig.to)
  }
}

// Moves the mouse to a place on the cellar's floor.
pub fn point_to(tab: BrowserTab, x: F64, y: F64) {
  scale = tab.bounding_box(css(".stage")).width / 176.0
  tab.point_at(css(".stage"), (x + 8.0) * scale, (y + 8.0) * scale)
}

pub fn headline(tab: BrowserTab) -> Text { tab.texts(css(".report strong")).join("") }
pub fn detail(tab: BrowserTab) -> Text { tab.texts(css(".report span")).join("") }

pub fn walk_to_the_end(tab: BrowserTab) {
  tab.click("Let her walk")
  tab.click("Skip to the end")
}
