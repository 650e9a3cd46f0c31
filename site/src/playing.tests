// Steps that the page tests share.
import test_tabs { BrowserTab, css, open_tab }
import ./rules/geometry { Point, Side, side }

pub fn choose(tab: BrowserTab, peg: Point) { tab.press_in("Peg at {peg.x}, {peg.y}", "enter") }

pub fn lay(tab: BrowserTab, twigs: [Side]) {
  for twig in twigs {
    choose(tab, twig.from)
    choose(tab, twig.to)
  }
}

pub fn open_with(depth: Int, twigs: [Side]) -> BrowserTab {
  tab = open_tab("/?cellar={depth}")
  lay(tab, twigs)
  tab
}

// The same, but with nothing to undo.
pub fn reopen_with(depth: Int, twigs: [Side]) -> BrowserTab {
  tab = open_with(depth, twigs)
  tab.reload()
  tab
}

// The twigs that are drawn, as their labels give them.
pub fn drawn_twigs(tab: BrowserTab) -> List<Side> {
  List.filled_by(tab.count(css(".twig")), i => {
    twig_labeled(tab.name_of(css("g.twig:nth-of-type({i + 1})")))
  })
}

fn twig_labeled(name: Str) -> Side {
  [x1, y1, x2, y2] = name.replace(",", "").words().list().filter_map(word => word.to_int())
    else panic("a twig's label has four numbers")
  twig = side(x1, y1, x2, y2)
  expect label(twig) == name
  twig
}

pub fn label(twig: Side) -> Text {
  "Pick up the twig from {twig.from.x}, {twig.from.y} to {twig.to.x}, {twig.to.y}"
}

pub fn headline(tab: BrowserTab) -> Text { tab.texts(css(".report strong")).join("") }
pub fn detail(tab: BrowserTab) -> Text { tab.texts(css(".report span")).join("") }

pub fn walk_to_the_end(tab: BrowserTab) {
  tab.click("Let her walk")
  tab.click("Skip to the end")
}

// Opens the list of cellars, and leaves it open.
pub fn solved_cellars(tab: BrowserTab) -> List<Text> {
  tab.click("Cellars")
  tab.texts(css("a.solved .name"))
}
