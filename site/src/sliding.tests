// Page tests of a press that slides or drags after a tap, by mouse and by touch.
import test_tabs { BrowserTab, css }
import ./playing { detail, drawn_twigs, headline, open_with, point_to }
import ./sample_twigs { slat_to_jar, wall_to_slat }

with test_tabs

// Presses at one place on the cellar's floor, and lets go at another.
fn stroke(tab: BrowserTab, is_touch: Bool, from: (F64, F64), to: (F64, F64)) {
  if is_touch {
    scale = tab.bounding_box(css(".stage")).width / 176.0
    tab.finger_down(css(".stage"), (from.0 + 8.0) * scale, (from.1 + 8.0) * scale)
    tab.finger_move(css(".stage"), (to.0 + 8.0) * scale, (to.1 + 8.0) * scale)
    tab.finger_up()
  } else {
    point_to(tab, from.0, from.1)
    tab.pointer_down()
    point_to(tab, to.0, to.1)
    tab.pointer_up()
  }
}

fn tap(tab: BrowserTab, is_touch: Bool, spot: (F64, F64)) { stroke(tab, is_touch, spot, spot) }
fn slide_on_jar(tab: BrowserTab, is_touch: Bool) { stroke(tab, is_touch, (112, 52), (117, 52)) }

test "a second tap that slides on its peg lays the twig" {
  (tab, is_touch) = (open_with(1, []), each(false, true))
  tap(tab, is_touch, (118, 22))
  slide_on_jar(tab, is_touch)
  expect drawn_twigs(tab) == [slat_to_jar] and tab.count(css(".draft")) == 0
  expect headline(tab) == "Her route passes all 4 crumbs."
}

test "a second tap that slides is refused as a tap would be" {
  (tab, is_touch) = (open_with(1, []), each(false, true))
  tap(tab, is_touch, (115, 0))
  slide_on_jar(tab, is_touch)
  expect drawn_twigs(tab).is_empty() and detail(tab) == "That's too far for a twig."
}

test "a first tap that slides holds its peg, and another slide there keeps hold" {
  (tab, is_touch) = (open_with(1, []), each(false, true))
  for _ in 0..2 {
    slide_on_jar(tab, is_touch)
    expect tab.attribute("Peg at 114, 52", "aria-pressed") == "true"
  }
}

test "a second tap that slides moves an end, and one Undo takes it back" {
  (tab, is_touch) = (open_with(1, [wall_to_slat]), each(false, true))
  tap(tab, is_touch, (115, 0))
  slide_on_jar(tab, is_touch)
  expect drawn_twigs(tab) == [slat_to_jar] and detail(tab) == "You moved a twig."
  tab.click("Undo")
  expect drawn_twigs(tab) == [wall_to_slat]
}

test "with an end lifted, a drag from the peg that stayed moves that end" {
  (tab, is_touch) = (open_with(1, [wall_to_slat]), each(false, true))
  tap(tab, is_touch, (115, 0))
  stroke(tab, is_touch, (118, 22), (114, 52))
  expect drawn_twigs(tab) == [slat_to_jar] and detail(tab) == "You moved a twig."
  tab.click("Undo")
  expect drawn_twigs(tab) == [wall_to_slat]
}

test "with nothing held, that drag lifts the end that it starts from" {
  tab = open_with(1, [wall_to_slat])
  stroke(tab, false, (118, 22), (114, 52))
  expect drawn_twigs(tab) == [wall_to_slat] and detail(tab) == "That's too far for a twig."
}

test "with a bare peg held, that drag lays a twig from where it starts" {
  tab = open_with(1, [])
  tap(tab, false, (115, 0))
  stroke(tab, false, (118, 22), (114, 52))
  expect drawn_twigs(tab) == [slat_to_jar]
}
