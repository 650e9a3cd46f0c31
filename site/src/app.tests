import test_tabs { css, open_tab, wait }
import ./playing {
  choose, detail, drawn_twigs, headline, label, lay, open_with, reopen_with, solved_cellars,
  walk_to_the_end,
}
import ./pointing { drag, move_to, press_at, release, tap }
import ./rules/geometry { point, side }
import ./sample_twigs { door_to_jar, second_answer, slat_to_jar, wall_to_jar }

with test_tabs

test "README.md's example wins cellar 1" {
  set_time_limit(120s)
  tab = open_tab("/?cellar=1")
  expect headline(tab) == "Her route passes 3 of 4 crumbs."
  drag(tab, (118, 22), (114, 52))
  expect headline(tab) == "Her route passes all 4 crumbs."
  tab.click("Let her walk")
  wait(15s)
  expect headline(tab) == "Home, with every crumb!"
}

test "she starts at her door, with her right feeler on the wall and the jar in the dark" {
  tab = open_tab("/")
  expect tab.attribute(css(".cricket"), "transform") == "translate(80.00,97.00) rotate(0.0)"
  expect tab.attribute(css(".touch"), "transform") == "translate(88.00,100.00)"
  expect tab.count(css(".thing.lit")) == 3 and tab.count(css(".jar:not(.lit)")) == 1
}

test "a twig brings the jar's crumb onto her route, and there's no second twig" {
  tab = open_tab("/")
  expect headline(tab) == "Her route passes 3 of 4 crumbs."
  expect tab.count(css(".crumb.stranded")) == 1 and tab.is_visible("1 twig left")

  lay(tab, [wall_to_jar])
  expect headline(tab) == "Her route passes all 4 crumbs."
  expect detail(tab) == "That twig joins two circuits into one."
  expect tab.attribute(css(".twig > g"), "transform") == "translate(114.50,86.00) rotate(-92.0)"
  expect tab.count(css(".crumb.stranded")) == 0 and tab.is_visible("0 twigs left")

  lay(tab, [door_to_jar])
  expect detail(tab) == "You have no twigs left. Move the end of one, or tap it to pick it up."
  tab.press_in(label(wall_to_jar), "enter")
  expect headline(tab) == "Her route passes 3 of 4 crumbs." and tab.count(css(".twig")) == 0
}

test "a twig that's refused isn't a step, and the page says why" {
  tab = reopen_with(2, [second_answer[1]])
  for (twig, reason) in [
    (side(34, 50, 65, 44), "A twig can't cross a wall or another twig."),
    (side(34, 50, 65, 56), "That would leave a gap too narrow for her."),
    (side(24, 32, 44, 44), "A twig has to lie on the open floor."),
  ] {
    lay(tab, [twig])
    expect detail(tab) == reason
    expect drawn_twigs(tab) == [second_answer[1]] and tab.is_disabled("Undo")
  }
}

test "holding a peg marks the pegs in reach, until Escape" {
  tab = open_tab("/")
  choose(tab, point(92, 100))
  expect tab.attribute(css(".peg.target"), "aria-label") == "Peg at 102, 72"
  tab.press("escape")
  expect tab.count(css(".peg.target")) == 0
}

test "Tab skips the pegs that a twig can't go to" {
  tab = open_tab("/")
  choose(tab, point(92, 100))
  tab.press("tab")
  expect tab.is_focused("Peg at 102, 72")
}

test "a drag previews the route and then lays the twig, and a click picks it up" {
  tab = open_tab("/")
  press_at(tab, (116, 99))
  move_to(tab, (118, 22))
  expect tab.count(css(".draft.refused")) == 1
  move_to(tab, (113, 74))
  expect tab.count(css(".jar.lit")) == 1 and tab.count(css(".twig")) == 0
  release(tab)
  expect tab.count(label(wall_to_jar)) == 1

  // This is a feeler's length above the middle of the jar's top side.
  expect (tab.attribute(css(".route"), "points") else "").contains(" 108.00,49.00 ")

  press_at(tab, (116, 86))
  release(tab)
  expect tab.count(css(".twig")) == 0
}

test "Escape in the middle of a drag lays nothing" {
  tab = open_tab("/")
  press_at(tab, (115, 100))
  move_to(tab, (114, 80))
  tab.press("escape")
  move_to(tab, (114, 72))
  release(tab)
  expect tab.count(css(".twig, .draft")) == 0
}

test "her light follows her, and crumbs are eaten only as she comes to them" {
  set_time_limit(120s)
  tab = open_tab("/")
  tab.double_click("Let her walk")
  wait(500ms)
  expect (tab.attribute(css(".thread"), "points") else "").starts_with("80.00,97.00 92.00,97.00")
  expect (tab.attribute(css(".cricket"), "transform") else "").ends_with(",97.00) rotate(0.0)")
  thread = tab.attribute(css(".thread"), "points") else ""
  tip = thread.cut_last(' ').1 else ""
  expect tab.attribute(css(".cricket"), "transform") == "translate({tip}) rotate(0.0)"
  expect tab.is_visible("0 of 4 crumbs eaten")

  // The crumb on the north wall is about 360 along her route, and the next is at about 425.
  wait(4400ms)
  expect tab.is_visible("1 of 4 crumbs eaten") and tab.count(css(".crumb.eaten")) == 1

  wait(6s)
  expect headline(tab) == "Home, but still hungry."
    and detail(tab) == "She left 1 crumb in the dark."
  expect tab.is_visible("3 of 4 crumbs eaten") and tab.count(css(".stranded .missed")) == 1
}

test "with the jar joined she's fed, after 22 sides of wall, 6 of slat, 10 of things and 2 of twig" {
  tab = open_tab("/")
  lay(tab, [wall_to_jar])
  walk_to_the_end(tab)
  expect headline(tab) == "Home, with every crumb!"
  expect detail(tab) == "She walked 40 sides, and never let go."
}

test "picking up a twig while she's walking calls her home" {
  tab = open_tab("/")
  lay(tab, [wall_to_jar])
  tab.click("Let her walk")
  wait(2s)
  expect tab.is_visible("1 of 4 crumbs eaten")
  tab.press_in(css(".twig"), "enter")
  wait(20s)
  expect headline(tab) == "Her route passes 3 of 4 crumbs."
  expect tab.is_visible("0 of 4 crumbs eaten") and tab.count(css(".thread")) == 0
}

test "taking hold of a peg calls her home, and her walk doesn't count" {
  tab = open_with(1, [slat_to_jar])
  tab.click("Let her walk")
  expect headline(tab) == "She's on her way…" and tab.count(css(".thread")) == 1
  tap(tab, (68, 100))
  expect tab.attribute("Peg at 68, 100", "aria-pressed") == "true"
  expect tab.count(css(".thread")) == 0 and tab.is_visible("0 of 4 crumbs eaten")
  expect headline(tab) == "Her route passes all 4 crumbs."
  wait(12s)
  expect solved_cellars(tab).is_empty()
}

test "a double click on the main button takes one step, and not the next as well" {
  tab = open_with(1, [slat_to_jar])
  tab.click("Let her walk")
  wait(1s)
  tab.double_click("Skip to the end")
  expect tab.is_visible("Cellar 1") and headline(tab) == "Home, with every crumb!"
  wait(1s)
  tab.double_click("Next cellar")
  expect tab.is_visible("Cellar 2") and headline(tab) == "Her route passes 1 of 5 crumbs."
  expect tab.is_visible("Let her walk") and tab.count(css(".thread")) == 0
}

test "crumbs that are eaten out of order are listed as she ate them" {
  tab = open_tab("/?cellar=7")
  expect tab.attribute(css(".crumb", text: "2"), "transform") == "translate(52.00,85.00)"
  lay(tab, [side(122, 88, 110, 65), side(38, 88, 48, 58)])
  walk_to_the_end(tab)
  expect headline(tab) == "Every crumb, but out of order."
    and detail(tab) == "She ate them as 1, 3, 2."
  expect tab.texts(css(".plate text")) == ["1", "3", "2"]
  expect tab.texts(css(".misplaced text")) == ["3", "2"]
}

test "a web stops her, until two twigs shut it away" {
  tab = open_tab("/?cellar=4")
  expect headline(tab) == "Her route passes 1 of 4 crumbs, and 1 web."
  walk_to_the_end(tab)
  expect headline(tab) == "She walked into a web!"
  expect tab.attribute(css(".cricket"), "transform") == "translate(115.00,15.00) rotate(180.0)"

  lay(tab, [side(94, 12, 106, 35), side(106, 35, 122, 12)])
  expect headline(tab) == "Her route passes 2 of 4 crumbs."
  expect detail(tab) == "That twig splits a circuit, and shuts part of the room away."
  expect tab.attribute(css(".shut-away"), "points") == "122,12 94,12 106,35"
}

test "each part that's shut away is shaded, as soon as its twig is aimed" {
  tab = open_tab("/?cellar=12")
  lay(tab, [side(0, 25, 22, 0)])
  expect tab.attribute(css(".shut-away"), "points") == "0,0 0,25 22,0"
  choose(tab, point(138, 0))
  tab.focus("Peg at 160, 25")
  expect tab.attribute(css(".shut-away + .shut-away"), "points") == "160,25 160,0 138,0"
  tab.press("escape")
  expect tab.count(css(".shut-away")) == 1
}
