// Page tests of moving the end of a twig.
import test_tabs { BrowserTab, css, open_tab }
import ./playing {
  choose, detail, drawn_twigs, headline, label, lay, open_with, reopen_with, walk_to_the_end,
}
import ./pointing { drag, move_to, press_at, release, tap }
import ./rules/geometry { point, side }
import ./sample_twigs { all_astray, slat_to_jar, wall_to_slat }

with test_tabs

const prompt = "Choose a new peg for this end."

test "with no twigs left, a drag moves an end, and one Undo takes it back" {
  tab = open_with(1, [wall_to_slat])
  expect headline(tab) == "Her route passes 3 of 4 crumbs."
  drag(tab, (115, 0), (114, 52))
  expect drawn_twigs(tab) == [slat_to_jar]
  expect headline(tab) == "Her route passes all 4 crumbs." and detail(tab) == "You moved a twig."
  walk_to_the_end(tab)
  expect headline(tab) == "Home, with every crumb!"
  tab.click("Undo")
  expect drawn_twigs(tab) == [wall_to_slat]
  tab.click("Redo")
  expect drawn_twigs(tab) == [slat_to_jar]
}

test "Enter moves an end, and Tab stops only at the held peg and those that are offered" {
  tab = open_with(1, [wall_to_slat])
  choose(tab, point(115, 0))
  expect tab.count(css(".peg.target")) == 3 and tab.count(css(`.peg[tabindex="0"]`)) == 4
  for peg in ["138, 0", "114, 52", "102, 52"] {
    expect tab.count(css(`.target[tabindex="0"][aria-label="Peg at ` + peg + `"]`)) == 1
  }

  expect tab.attribute("Peg at 115, 0", "tabindex") == "0"
  choose(tab, point(102, 52))
  expect drawn_twigs(tab) == [side(118, 22, 102, 52)]
  walk_to_the_end(tab)
  expect headline(tab) == "Home, with every crumb!"
}

test "two taps move an end to where the old twig would have been in the way" {
  tab = open_with(12, all_astray)
  tap(tab, (128, 84))
  tap(tab, (118, 78))
  expect drawn_twigs(tab) == all_astray[..3] + all_astray[4..] + [side(115, 100, 118, 78)]
}

test "a moved twig is saved, other tabs show it, and the hints start again" {
  set_time_limit(120s)
  (first, second) = (open_with(12, all_astray), open_tab("/?cellar=12"))
  for _ in 0..2 { first.click("Hint") }
  expect first.count(css(".crossed")) == 1
  drag(first, (118, 66), (118, 41))
  moved = all_astray[..2] + all_astray[3..] + [side(95, 54, 118, 41)]
  expect drawn_twigs(first) == moved and drawn_twigs(second) == moved
  expect first.count(css(".crossed")) == 0
  expect headline(first)
    == "Her route passes all 8 crumbs, and 2 webs. Crumb 5 comes before crumb 2."
  first.click("Hint")
  expect detail(first) == "5 twigs have to go. Then lay 5."
  first.reload()
  expect drawn_twigs(first) == moved
}

test "a twig's other end can be moved too" {
  tab = open_with(12, all_astray)
  drag(tab, (95, 54), (118, 41))
  expect drawn_twigs(tab) == all_astray[..2] + all_astray[3..] + [side(118, 66, 118, 41)]
  expect headline(tab) == "Her route passes 2 of 8 crumbs, and 1 web."
}

test "a peg with two twigs lifts neither, and nor does one with none" {
  tab = open_with(12, all_astray)
  peg = each(point(130, 15), point(118, 41))
  choose(tab, peg)
  expect tab.attribute("Peg at {peg.x}, {peg.y}", "aria-pressed") == "true"
  expect drawn_twigs(tab) == all_astray and tab.count(css(".peg.target")) == 0
  expect detail(tab) != prompt
}

test "while a twig is left, a drag from a twig's end lays another" {
  tab = open_with(7, [side(122, 88, 110, 65)])
  drag(tab, (110, 65), (94, 88))
  expect drawn_twigs(tab) == [side(122, 88, 110, 65), side(110, 65, 94, 88)]
}

// Her dotted route, and the parts that are shaded.
fn picture(tab: BrowserTab) -> (Text?, Int) {
  (tab.attribute(css(".route"), "points"), tab.count(css(".shut-away")))
}

test "a held twig is off the floor, and hangs from its other peg, but the forecast stays" {
  tab = open_tab("/?cellar=1")
  bare = picture(tab)
  lay(tab, [wall_to_slat])
  expect picture(tab) != bare and tab.count(css(".shut-away")) == 1
  choose(tab, point(115, 0))
  expect drawn_twigs(tab).is_empty() and picture(tab) == bare
  expect detail(tab) == prompt and tab.is_visible("0 twigs left")
  expect tab.attribute(css(".reach"), "transform") == "translate(118.00,22.00)"

  tab.focus("Peg at 114, 52")
  expect tab.attribute(css(".draft.allowed"), "points") == "118.00,22.00 114.00,52.00"
  expect headline(tab) == "Her route passes 3 of 4 crumbs."
  aimed = picture(tab)
  tab.press("enter")
  expect aimed != bare and picture(tab) == aimed
}

test "the forecast still counts a twig whose end is held" {
  tab = open_with(1, [slat_to_jar])
  choose(tab, point(114, 52))
  expect headline(tab) == "Her route passes all 4 crumbs." and tab.count(css(".stranded")) == 1
}

// The first cellar, with its twig crossed out and nothing to undo.
fn with_cross_shown() -> BrowserTab {
  tab = reopen_with(1, [wall_to_slat])
  for _ in 0..2 { tab.click("Hint") }
  tab
}

fn expect_no_change(tab: BrowserTab) {
  expect drawn_twigs(tab) == [wall_to_slat] and tab.count(css(".draft")) == 0
  expect tab.is_disabled("Undo") and tab.count(css(".crossed")) == 1
}

test "an end that's put back isn't a step, and leaves the hint" {
  tab = with_cross_shown()
  choose(tab, point(115, 0))
  expect drawn_twigs(tab).is_empty()
  each(choose(tab, point(115, 0)), tab.press("escape"), tap(tab, (115, 0)), tap(tab, (80, 60)))
  expect_no_change(tab)
  expect detail(tab) == "Pick up the twig that's crossed out."
}

test "an end goes back if it's dropped on its own peg, on the floor or outside the cellar" {
  tab = with_cross_shown()
  press_at(tab, (115, 0))
  move_to(tab, (114, 52))
  expect drawn_twigs(tab).is_empty()
  each(move_to(tab, (115, 0)), move_to(tab, (80, 60)), tab.hover("Cellars"))
  release(tab)
  expect_no_change(tab)
}

test "an end that's refused goes back, and the page says why" {
  (peg, reason) = each(
    (point(114, 72), "That's too far for a twig."),
    (point(138, 30), "There's a wall there already."),
    (point(118, 22), "A twig has to run from one peg to another."),
  )
  tab = with_cross_shown()
  lay(tab, [side(115, 0, peg.x, peg.y)])
  expect_no_change(tab)
  expect detail(tab) == reason
}

test "an end that's carried from the peg that stayed goes back, unless it's taken to a new peg" {
  (last, words) = each(
    ((118.0, 22.0), "A twig has to run from one peg to another."),
    ((115.0, 0.0), "Drag between two pegs, or tap each in turn."),
    ((80.0, 60.0), "Drag between two pegs, or tap each in turn."),
  )
  tab = reopen_with(1, [wall_to_slat])
  tap(tab, (115, 0))
  press_at(tab, (118, 22))
  move_to(tab, (114, 52))
  move_to(tab, last)
  release(tab)
  expect detail(tab) == words and drawn_twigs(tab) == [wall_to_slat]
  expect tab.count(css(`.peg[aria-pressed="true"]`)) == 0 and tab.is_disabled("Undo")
}

test "a right click puts an end back, and picks no twig up" {
  tab = reopen_with(1, [wall_to_slat])
  tap(tab, (115, 0))
  expect drawn_twigs(tab).is_empty() and tab.count(css(`.peg[aria-pressed="true"]`)) == 1
  for place in [(114.0, 52.0), (116.5, 11.0)] {
    move_to(tab, place)
    tab.right_click(css(".stage"))
    expect drawn_twigs(tab) == [wall_to_slat] and tab.is_disabled("Undo")
    expect tab.count(css(`.peg[aria-pressed="true"]`)) == 0
  }
}

test "a held end is never saved as missing, and she walks with it back in place" {
  (first, second) = (open_with(1, [slat_to_jar]), open_tab("/?cellar=1"))
  choose(first, point(114, 52))
  expect drawn_twigs(first).is_empty() and drawn_twigs(second).size == 1
  if each(false, true) { first.reload() }
  walk_to_the_end(first)
  expect headline(first) == "Home, with every crumb!" and drawn_twigs(first) == drawn_twigs(second)
}

test "an end is let go when another tab moves its twig" {
  (first, second) = (open_with(1, [wall_to_slat]), open_tab("/?cellar=1"))
  choose(first, point(115, 0))
  lay(second, [side(115, 0, 114, 52)])
  choose(first, point(102, 52))
  expect drawn_twigs(first) == [slat_to_jar] and drawn_twigs(second) == drawn_twigs(first)
  first.click("Undo")
  expect drawn_twigs(first) == [wall_to_slat] and drawn_twigs(second) == drawn_twigs(first)
}

test "Undo, Clear and Do it let go of a held end, and are each one step" {
  tab = open_with(1, [wall_to_slat])
  for _ in 0..2 { tab.click("Hint") }
  choose(tab, point(115, 0))
  (command, way_back) = each(("Undo", "Redo"), ("Clear", "Undo"), ("Do it", "Undo"))
  tab.click(command)
  expect tab.is_visible("1 twig left") and tab.count(css(".twig, .draft")) == 0
  tab.click(way_back)
  expect drawn_twigs(tab) == [wall_to_slat]
}

test "the help explains how to move an end" {
  tab = open_tab("/")
  tab.click("How to play")
  expect tab.has_text(css(".help"), "With no twigs left, move the end of one")
}

test "the keys still work after a drag that began on the twig itself" {
  tab = open_with(1, [wall_to_slat])
  press_at(tab, (115.6, 4.5))
  move_to(tab, (114, 52))
  expect drawn_twigs(tab).is_empty()
  tab.press("escape")
  release(tab)
  expect drawn_twigs(tab) == [wall_to_slat]
}
