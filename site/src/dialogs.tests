// Page tests of double clicks in a dialog, whose second half lands on the cellar behind it.
import test_tabs { BrowserTab, css, wait }
import ./playing { choose, drawn_twigs, headline, label, open_with }
import ./pointing { Pointer, press_pixel, release }
import ./rules/geometry { point }
import ./rules/vector { Vector }
import ./sample_twigs { all_astray, eighth_answer, second_answer }

with test_tabs

// The uppermost layer of the page, and where a pixel of the window is in it.
fn on_top(tab: BrowserTab, pixel: Vector) -> (Text, F64, F64) {
  layer = css(if tab.count(css("dialog")) == 0 { "html" } else { "dialog" })
  box = tab.bounding_box(layer)
  (layer, pixel.x - box.x, pixel.y - box.y)
}

fn click_at(tab: BrowserTab, pixel: Vector, pointer: Pointer = :mouse) {
  (layer, x, y) = on_top(tab, pixel)
  press_pixel(tab, layer, x, y, pointer)
  release(tab, pointer)
}

// A finger seldom comes down twice on the same pixel.
fn click_twice_at(tab: BrowserTab, pixel: Vector, pointer: Pointer) {
  if pointer == :finger {
    click_at(tab, pixel, pointer)
    wait(200ms)
    click_at(tab, pixel.plus(Vector { x: 12.0, y: 5.0 }), pointer)
  } else {
    (layer, x, y) = on_top(tab, pixel)
    tab.point_at(layer, x, y)
    tab.double_click(layer)
  }
}

fn middle_of(tab: BrowserTab, target: Str) -> Vector {
  box = tab.bounding_box(target)
  Vector { x: box.x + box.width / 2.0, y: box.y + box.height / 2.0 }
}

test "a double click on a cellar in the list opens it with all its twigs, and holds no peg" {
  set_time_limit(240s)
  tab = open_with(8, eighth_answer)
  tab.resize(1280, 720)
  tab.visit("/?cellar=1")
  tab.click("Cellars")
  pixel = each(Vector { x: 584.0, y: 437.0 }, middle_of(tab, "8. The long way round"))
  click_at(tab, pixel)
  wait(each(80ms, 200ms))
  click_at(tab, pixel)
  expect drawn_twigs(tab) == eighth_answer and tab.count(css(".draft")) == 0
  expect headline(tab) == "Her route passes all 5 crumbs."
  tab.reload()
  expect drawn_twigs(tab) == eighth_answer and headline(tab) == "Her route passes all 5 crumbs."
}

test "a double click closes the help and leaves the twigs, and a later click there picks one up" {
  set_time_limit(120s)
  tab = open_with(2, second_answer)
  tab.resize(1920, 950)
  tab.click("How to play")
  pixel = Vector { x: 1244.0, y: 713.0 }
  click_at(tab, pixel)
  wait(80ms)
  click_at(tab, pixel)
  expect tab.count(css("dialog")) == 0 and drawn_twigs(tab) == second_answer
  wait(1s)
  click_at(tab, pixel)
  expect drawn_twigs(tab) == second_answer[..2]
  expect headline(tab) == "Her route passes 4 of 5 crumbs."
}

// What's shown after some presses on a dialog, which was opened with an end held.
fn shown_after(tab: BrowserTab, opener: Str, presses: fn()) -> Text {
  tab.visit("/?cellar=12")
  choose(tab, point(118, 66))
  tab.click(opener)
  presses()
  "{tab.screen()} {tab.count(css(".draft"))}"
}

test "wherever a double click or tap closes a dialog, it does just what one would" {
  set_time_limit(480s)
  (opener, pointer) = (each("Cellars", "How to play"), each(Pointer.all))
  tab = open_with(12, all_astray)
  tab.resize(1920, 950)
  behind = [
    label(all_astray[3]),
    label(all_astray[5]),
    "Peg at 36, 18",
    "Peg at 0, 25",
    "Peg at 118, 41",
    "Clear",
  ]
  var pixels = behind.map(it => middle_of(tab, it))
  tab.click(opener)
  pixels.push(middle_of(tab, if opener == "Cellars" { "Close" } else { "Back to the cellar" }))
  for pixel in pixels {
    once = shown_after(tab, opener, () => click_at(tab, pixel, pointer))
    expect shown_after(tab, opener, () => click_twice_at(tab, pixel, pointer)) == once
  }
}

test "a press somewhere else works at once after a dialog closes, and so does one after Escape" {
  set_time_limit(120s)
  pointer = each(Pointer.all)
  tab = open_with(2, second_answer)
  tab.resize(1920, 950)
  twig = middle_of(tab, label(second_answer[1]))
  tab.click("How to play")
  each(click_at(tab, middle_of(tab, "Back to the cellar"), pointer), tab.press("escape"))
  click_at(tab, twig, pointer)
  expect drawn_twigs(tab) == [second_answer[0], second_answer[2]]
}
