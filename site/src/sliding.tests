// Page tests of a press that slides or drags after a tap, by mouse and by touch.
import test_tabs { BrowserTab, css }
import ./playing { detail, drawn_twigs, headline, open_with }
import ./pointing { Pointer, drag, tap }
import ./sample_twigs { slat_to_jar, wall_to_slat }

with test_tabs

fn slide_on_jar(tab: BrowserTab, pointer: Pointer) { drag(tab, (112, 52), (117, 52), pointer) }

test "a second tap that slides on its peg lays the twig" {
  (tab, pointer) = (open_with(1, []), each(Pointer.all))
  tap(tab, (118, 22), pointer)
  slide_on_jar(tab, pointer)
  expect drawn_twigs(tab) == [slat_to_jar] and tab.count(css(".draft")) == 0
  expect headline(tab) == "Her route passes all 4 crumbs."
}

test "a second tap that slides is refused as a tap would be" {
  (tab, pointer) = (open_with(1, []), each(Pointer.all))
  tap(tab, (115, 0), pointer)
  slide_on_jar(tab, pointer)
  expect drawn_twigs(tab).is_empty() and detail(tab) == "That's too far for a twig."
}

test "a first tap that slides holds its peg, and another slide there keeps hold" {
  (tab, pointer) = (open_with(1, []), each(Pointer.all))
  for _ in 0..2 {
    slide_on_jar(tab, pointer)
    expect tab.attribute("Peg at 114, 52", "aria-pressed") == "true"
  }
}

test "a second tap that slides moves an end, and one Undo takes it back" {
  (tab, pointer) = (open_with(1, [wall_to_slat]), each(Pointer.all))
  tap(tab, (115, 0), pointer)
  slide_on_jar(tab, pointer)
  expect drawn_twigs(tab) == [slat_to_jar] and detail(tab) == "You moved a twig."
  tab.click("Undo")
  expect drawn_twigs(tab) == [wall_to_slat]
}

test "with an end lifted, a drag from the peg that stayed moves that end" {
  (tab, pointer) = (open_with(1, [wall_to_slat]), each(Pointer.all))
  tap(tab, (115, 0), pointer)
  drag(tab, (118, 22), (114, 52), pointer)
  expect drawn_twigs(tab) == [slat_to_jar] and detail(tab) == "You moved a twig."
  tab.click("Undo")
  expect drawn_twigs(tab) == [wall_to_slat]
}

test "with nothing held, that drag lifts the end that it starts from" {
  tab = open_with(1, [wall_to_slat])
  drag(tab, (118, 22), (114, 52))
  expect drawn_twigs(tab) == [wall_to_slat] and detail(tab) == "That's too far for a twig."
}

test "with a bare peg held, that drag lays a twig from where it starts" {
  tab = open_with(1, [])
  tap(tab, (115, 0))
  drag(tab, (118, 22), (114, 52))
  expect drawn_twigs(tab) == [slat_to_jar]
}
