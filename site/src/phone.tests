// Page tests on a phone, where the cellar stands on end.
import test_tabs { BrowserTab, css, open_blank_tab }
import ./playing { drawn_twigs }
import ./rules/geometry { side }
import ./sample_twigs { wall_to_jar }

with test_tabs

fn open_phone(address: Str) -> BrowserTab {
  tab = open_blank_tab()
  tab.add_touch_screen()
  tab.resize(360, 780)
  tab.visit(address)
  tab
}

// Drags from the south wall, which is on the left, to the first cellar's jar.
fn drag_to_jar(tab: BrowserTab) {
  scale = tab.bounding_box(css(".stage")).width / 116.0
  tab.finger_down(css(".stage"), 8.0 * scale, 123.0 * scale)
  tab.finger_move(css(".stage"), 36.0 * scale, 122.0 * scale)
}

test "a finger lays a twig, unless its touch is canceled" {
  tab = open_phone("/")
  drag_to_jar(tab)
  tab.cancel_touch()
  expect tab.count(css(".twig, .draft")) == 0
  drag_to_jar(tab)
  tab.finger_up()
  expect drawn_twigs(tab) == [wall_to_jar]
}

// The finger lands on the twig itself, which then leaves the page.
fn drag_end_along_jar(tab: BrowserTab) {
  scale = tab.bounding_box(css(".stage")).width / 116.0
  tab.finger_down(css(".stage"), 32.0 * scale, 122.0 * scale)
  tab.finger_move(css(".stage"), 36.0 * scale, 116.0 * scale)
  expect tab.count(css(".twig")) == 0
  tab.finger_move(css(".stage"), 36.0 * scale, 110.0 * scale)
}

test "a finger moves an end, unless its touch is canceled" {
  tab = open_phone("/")
  drag_to_jar(tab)
  tab.finger_up()
  drag_end_along_jar(tab)
  tab.cancel_touch()
  expect drawn_twigs(tab) == [wall_to_jar]
  drag_end_along_jar(tab)
  tab.finger_up()
  expect drawn_twigs(tab) == [side(115, 100, 102, 72)]
}

test "the fullest cellar fits the screen's width" {
  expect not open_phone("/?cellar=12").overflows_horizontally(css("html"))
}
