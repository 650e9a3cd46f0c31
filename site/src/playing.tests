// Steps that the page tests share.
import test_tabs { BrowserTab, css, open_tab }
import ./rules/geometry { Point, Side, side }

// Twigs that win nothing, in cellars 7, 12, 57 and 12.
pub const one_astray = [side(122, 88, 110, 65), side(38, 88, 48, 58)]
pub const half_done = [side(43, 82, 68, 100), side(95, 54, 118, 41), side(137, 34, 160, 25)]

pub const deep_and_astray = [
  side(22, 100, 30, 87), side(106, 26, 124, 24), side(122, 55, 124, 36), side(144, 24, 160, 25),
]

pub const all_astray = [
  side(36, 18, 45, 0), side(48, 63, 65, 54), side(95, 54, 118, 66), side(115, 100, 128, 84),
  side(130, 15, 138, 0), side(130, 15, 160, 25),
]

pub fn choose(tab: BrowserTab, peg: Point) { tab.press_in("Peg at {peg.x}, {peg.y}", "enter") }

pub fn lay(tab: BrowserTab, twigs: [Side]) {
  for twig in twigs {
    choose(tab, twig.from)
    choose(tab, twig.to)
  }
}

// Moves the mouse to a place on the cellar's floor.
pub fn point_to(tab: BrowserTab, x: F64, y: F64) {
  scale = tab.bounding_box(css(".stage")).width / 176.0
  tab.point_at(css(".stage"), (x + 8.0) * scale, (y + 8.0) * scale)
}

pub fn open_with(depth: Int, twigs: [Side]) -> BrowserTab {
  tab = open_tab("/?cellar={depth}")
  lay(tab, twigs)
  tab
}

// The names of the twigs that are drawn.
pub fn floor(tab: BrowserTab) -> List<Text> {
  List.filled_by(tab.count(css(".twig")), i => tab.name_of(css("g.twig:nth-of-type({i + 1})")))
}

pub fn label(twig: Side) -> Text {
  "Pick up the twig from {twig.from.x}, {twig.from.y} to {twig.to.x}, {twig.to.y}"
}

pub fn headline(tab: BrowserTab) -> Text { tab.texts(css(".report strong")).join("") }
pub fn detail(tab: BrowserTab) -> Text { tab.texts(css(".report span")).join("") }

pub fn walk_to_the_end(tab: BrowserTab) {
  tab.click("Let her walk")
  tab.click("Skip to the end")
}
