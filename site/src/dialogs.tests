// Page tests of double clicks in a dialog, whose second half lands on the cellar behind it.
import test_tabs { BrowserTab, css, wait }
import ./playing { choose, drawn_twigs, headline, label, open_with }
import ./rules/geometry { point }
import ./rules/vector { Vector }
import ./sample_twigs { all_astray, eighth_answer, second_answer }

with test_tabs

// The uppermost layer of the page, and where a pixel of the window is in it.
fn on_top(tab: BrowserTab, pixel: Vector) -> (Text, F64, F64) {
  layer = css(if tab.count(css("dialog")) == 0 { "html" } else { "dialog" })
  box = tab.bounding_box(layer)
  (layer, pixel.x - box.x, pixel.y - box.y)
}

fn press_at(tab: BrowserTab, pixel: Vector, is_touch: Bool = false) {
  (layer, x, y) = on_top(tab, pixel)
  if is_touch {
    tab.finger_down(layer, x, y)
    tab.finger_up()
  } else {
    tab.point_at(layer, x, y)
    tab.pointer_down()
    tab.pointer_up()
  }
}

// A finger seldom comes down twice on the same pixel.
fn press_twice_at(tab: BrowserTab, pixel: Vector, is_touch: Bool) {
  if is_touch {
    press_at(tab, pixel, is_touch)
    wait(200ms)
    press_at(tab, pixel.plus(Vector { x: 12.0, y: 5.0 }), is_touch)
  } else {
    (layer, x, y) = on_top(tab, pixel)
    tab.point_at(layer, x, y)
    tab.double_click(layer)
  }
}

fn middle_of(tab: BrowserTab, target: Str) -> Vector {
  box = tab.bounding_box(target)
  Vector { x: box.x + box.width / 2.0, y: box.y + box.height / 2.0 }
}

test "a double click on a cellar in the list opens it with all its twigs, and holds no peg" {
  set_time_limit(240s)
  tab = open_with(8, eighth_answer)
  tab.resize(1280, 720)
  tab.visit("/?cellar=1")
  tab.click("Cellars")
  pixel = each(Vector { x: 584.0, y: 437.0 }, middle_of(tab, "8. The long way round"))
  press_at(tab, pixel)
  wait(each(80ms, 200ms))
  press_at(tab, pixel)
  expect drawn_twigs(tab) == eighth_answer and tab.count(css(".draft")) == 0
  expect headline(tab) == "Her route passes all 5 crumbs."
  tab.reload()
  expect drawn_twigs(tab) == eighth_answer and headline(tab) == "Her route passes all 5 crumbs."
}

test "a double click closes the help and leaves the twigs, and a later click there picks one up" {
  set_time_limit(120s)
  tab = open_with(2, second_answer)
  tab.resize(1920, 950)
  tab.click("How to play")
  pixel = Vector { x: 1244.0, y: 713.0 }
  press_at(tab, pixel)
  wait(80ms)
  press_at(tab, pixel)
  expect tab.count(css("dialog")) == 0 and drawn_twigs(tab) == second_answer
  wait(1s)
  press_at(tab, pixel)
  expect drawn_twigs(tab) == second_answer[..2]
  expect headline(tab) == "Her route passes 4 of 5 crumbs."
}

// What's shown after some presses on a dialog, which was opened with an end held.
fn shown_after(tab: BrowserTab, opener: Str, presses: fn()) -> Text {
  tab.visit("/?cellar=12")
  choose(tab, point(118, 66))
  tab.click(opener)
  presses()
  "{tab.screen()} {tab.count(css(".draft"))}"
}

test "wherever a double click or tap closes a dialog, it does just what one would" {
  set_time_limit(480s)
  (opener, is_touch) = (each("Cellars", "How to play"), each(false, true))
  tab = open_with(12, all_astray)
  tab.resize(1920, 950)
  behind = [
    label(all_astray[3]),
    label(all_astray[5]),
    "Peg at 36, 18",
    "Peg at 0, 25",
    "Peg at 118, 41",
    "Clear",
  ]
  var pixels = behind.map(it => middle_of(tab, it))
  tab.click(opener)
  pixels.push(middle_of(tab, if opener == "Cellars" { "Close" } else { "Back to the cellar" }))
  for pixel in pixels {
    once = shown_after(tab, opener, () => press_at(tab, pixel, is_touch))
    expect shown_after(tab, opener, () => press_twice_at(tab, pixel, is_touch)) == once
  }
}

test "a press somewhere else works at once after a dialog closes, and so does one after Escape" {
  set_time_limit(120s)
  is_touch = each(false, true)
  tab = open_with(2, second_answer)
  tab.resize(1920, 950)
  twig = middle_of(tab, label(second_answer[1]))
  tab.click("How to play")
  each(press_at(tab, middle_of(tab, "Back to the cellar"), is_touch), tab.press("escape"))
  press_at(tab, twig, is_touch)
  expect drawn_twigs(tab) == [second_answer[0], second_answer[2]]
}
