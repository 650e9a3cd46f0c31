// Page tests on a phone, where the cellar stands on end.
import test_tabs { BrowserTab, css, open_blank_tab }
import ./playing { drawn_twigs }
import ./pointing { move_to, press_at, release }
import ./rules/geometry { side }
import ./sample_twigs { wall_to_jar }

with test_tabs

fn open_phone(address: Str) -> BrowserTab {
  tab = open_blank_tab()
  tab.add_touch_screen()
  tab.resize(360, 780)
  tab.visit(address)
  stage = tab.bounding_box(css(".stage"))
  expect stage.height > stage.width
  tab
}

// Drags from the south wall, which is on the left, to the first cellar's jar.
fn drag_to_jar(tab: BrowserTab) {
  press_at(tab, (115, 100), :finger)
  move_to(tab, (114, 72), :finger)
}

test "a finger lays a twig, unless its touch is canceled" {
  tab = open_phone("/")
  drag_to_jar(tab)
  tab.cancel_touch()
  expect tab.count(css(".twig, .draft")) == 0
  drag_to_jar(tab)
  release(tab, :finger)
  expect drawn_twigs(tab) == [wall_to_jar]
}

// The finger lands on the twig itself, which then leaves the page.
fn drag_end_along_jar(tab: BrowserTab) {
  press_at(tab, (114, 76), :finger)
  move_to(tab, (108, 72), :finger)
  expect tab.count(css(".twig")) == 0
  move_to(tab, (102, 72), :finger)
}

test "a finger moves an end, unless its touch is canceled" {
  tab = open_phone("/")
  drag_to_jar(tab)
  release(tab, :finger)
  drag_end_along_jar(tab)
  tab.cancel_touch()
  expect drawn_twigs(tab) == [wall_to_jar]
  drag_end_along_jar(tab)
  release(tab, :finger)
  expect drawn_twigs(tab) == [side(115, 100, 102, 72)]
}

test "the fullest cellar fits the screen's width" {
  expect not open_phone("/?cellar=12").overflows_horizontally(css("html"))
}
