// Page tests of Undo, Clear and the keys.
import test_tabs { css, open_tab }
import ./playing { detail, drawn_twigs, headline, lay, open_with }
import ./rules/geometry { side }
import ./sample_twigs { seventh_answer, wall_to_jar, wall_to_slat }

with test_tabs

test "Undo takes back Clear and a twig, but a refused twig isn't a step" {
  tab = open_tab("/?cellar=7")
  lay(tab, [seventh_answer[0], side(10, 12, 150, 88)])
  expect detail(tab) == "That's too far for a twig."
  tab.click("Clear")
  expect tab.is_visible("2 twigs left") and tab.is_disabled("Clear")
  tab.click("Undo")
  expect tab.is_visible("1 twig left") and tab.count(css(".spare.used")) == 1
  tab.click("Undo")
  expect tab.is_visible("2 twigs left") and tab.is_disabled("Undo")
  tab.click("Redo")
  tab.reload()
  expect tab.is_visible("1 twig left")
}

test "Clear, Undo and Redo each say what they did" {
  tab = open_with(1, [wall_to_slat])
  tab.click("Clear")
  expect detail(tab) == "You picked up all the twigs." and drawn_twigs(tab).is_empty()
  tab.click("Undo")
  expect detail(tab) == "Undone." and drawn_twigs(tab) == [wall_to_slat]
  tab.click("Redo")
  expect detail(tab) == "Redone." and drawn_twigs(tab).is_empty()
}

test "Undo puts back a twig that was picked up" {
  tab = open_tab("/?cellar=7")
  lay(tab, seventh_answer[..1])
  tab.press_in(css(".twig"), "space")
  expect detail(tab) == "You picked up a twig."
  tab.press("ctrl+z")
  expect tab.count(css(".twig")) == 1
}

test "Undo doesn't outlast a visit" {
  tab = open_tab("/?cellar=1")
  lay(tab, [wall_to_jar])
  tab.click("Clear")
  expect tab.is_enabled("Undo")
  tab.reload()
  expect tab.is_disabled("Undo")
}

test "the keys play a cellar, and its hints and history stay behind" {
  tab = open_tab("/?cellar=7")
  for key in ["n", "h"] { tab.press(key) }
  lay(tab, seventh_answer)
  for key in ["w", "s", "n"] { tab.press(key) }
  expect tab.is_visible("Cellar 8") and tab.is_disabled("Undo") and tab.count(css(".hint")) == 0
}

test "the game's keys do nothing while the help is open" {
  tab = open_tab("/")
  tab.click("How to play")
  tab.press("w")
  tab.click("Back to the cellar")
  expect headline(tab) == "Her route passes 3 of 4 crumbs."
}

test "random play never breaks the page" {
  set_time_limit(120s)
  tab = open_tab("/?cellar=5")
  tab.run_random_steps(80)
}
