// Page tests of Hint and Do it.
import test_tabs { BrowserTab, css, open_tab, wait }
import ./playing { choose, detail, drawn_twigs, headline, lay, open_with, walk_to_the_end }
import ./rules/geometry { point, side }
import ./sample_twigs { all_astray, deep_and_astray, half_done, one_astray, wall_to_jar }

with test_tabs

const winning = "These twigs win. Let her walk."

fn ask(tab: BrowserTab) -> Text {
  tab.click("Hint")
  detail(tab)
}

// What a screen reader is told of the mark, which it also announces.
fn mark(tab: BrowserTab) -> Text? {
  told = tab.texts(css(".report .sr-only")).first()
  drawn: Text? = if tab.count(css(".hint")) > 0 { tab.name_of(css(".hint")) } else { none }
  expect told == drawn
  drawn
}

// Presses Hint and Do it until she wins, and returns the marks that were followed.
fn follow_hints(tab: BrowserTab) -> List<Text> {
  var followed = List<Text>()
  loop {
    before = drawn_twigs(tab)
    if ask(tab) == winning { break }
    while not tab.is_visible("Do it") { tab.click("Hint") }
    expect drawn_twigs(tab) == before
    followed.push(mark(tab) else panic("there's no mark"))
    tab.click("Do it")
    expect (drawn_twigs(tab).size - before.size).abs() == 1 and mark(tab) is none
  }

  walk_to_the_end(tab)
  expect headline(tab) == "Home, with every crumb!"
  followed
}

test "twigs that win are left alone, though they aren't the cellar's stored answer" {
  tab = open_tab("/?cellar=1")
  expect ask(tab) == "Lay 1 twig." and mark(tab) is none
  lay(tab, [wall_to_jar])
  for _ in 0..4 { expect ask(tab) == winning and mark(tab) is none }
}

test "hints take out a twig that's astray, and lay another, a little at a time" {
  set_time_limit(120s)
  tab = open_with(7, one_astray)
  before = drawn_twigs(tab)
  expect ask(tab) == "1 twig has to go. Then lay 1." and mark(tab) is none
  expect ask(tab) == "Pick up the twig that's crossed out."
  expect mark(tab) == "Hint: pick up the twig from 38, 88 to 48, 58"
  expect tab.attribute(css(".crossed"), "transform") == "translate(43.00,73.00) rotate(-71.6)"
  tab.click("Do it")
  expect headline(tab) == "Her route passes 2 of 3 crumbs." and mark(tab) is none

  expect ask(tab) == "Every twig can stay. Lay 1 more." and mark(tab) is none
  expect ask(tab) == "Lay a twig from the ringed peg."
  expect mark(tab) == "Hint: a twig from the peg at 60, 58"
  expect tab.attribute(css(".ringed"), "transform") == "translate(60.00,58.00)"
  expect ask(tab) == "Lay a twig on the blue line."
  expect mark(tab) == "Hint: a twig from 60, 58 to 66, 88"
  expect tab.attribute(css(".wanted"), "points") == "60,58 66,88"
  tab.press("h")
  walk_to_the_end(tab)
  expect headline(tab) == "Home, with every crumb!"

  for _ in 0..2 { tab.click("Undo") }
  expect drawn_twigs(tab) == before and mark(tab) is none and tab.is_visible("Hint")
}

test "hints finish the answer that the player has begun" {
  set_time_limit(120s)
  tab = open_with(12, half_done)
  expect ask(tab) == "Every twig can stay. Lay 3 more."
  expect follow_hints(tab) == [
    "Hint: a twig from 0, 25 to 22, 0",
    "Hint: a twig from 42, 28 to 74, 33",
    "Hint: a twig from 86, 33 to 111, 22",
  ]
}

test "the same twigs get the same hint, in any order and from either end" {
  twigs = [side(84, 56, 105, 46), side(90, 66, 114, 55)]
  tab = open_with(8, twigs)
  expect ask(tab) == "1 twig has to go. Then lay 2."
  tab.click("Hint")
  first = mark(tab)
  tab.click("Clear")
  lay(tab, twigs.reversed().map(twig => twig.flipped()))
  expect ask(tab) == "1 twig has to go. Then lay 2."
  tab.click("Hint")
  expect first is not none and mark(tab) == first
}

test "a hint finds the one twig that has to go, in the cellar with the most answers" {
  set_time_limit(120s)
  tab = open_with(57, deep_and_astray)
  expect ask(tab) == "1 twig has to go. Then lay 3."
  tab.click("Hint")
  expect mark(tab) == "Hint: pick up the twig from 144, 24 to 160, 25"
}

test "six twigs that are all astray take twelve moves to put right" {
  set_time_limit(120s)
  tab = open_with(12, all_astray)
  expect ask(tab) == "6 twigs have to go. Then lay 6."
  expect follow_hints(tab).size == 12
}

// Cellar 7, with a blue line where its second twig should go.
fn with_line_shown() -> BrowserTab {
  tab = open_with(7, one_astray[..1])
  for _ in 0..3 { tab.click("Hint") }
  expect tab.count(css(".wanted")) == 1 and tab.is_visible("Do it")
  tab
}

test "a refused twig leaves the hint, but a move in another tab starts it again" {
  (first, second) = (with_line_shown(), open_tab("/?cellar=7"))
  lay(first, [side(66, 88, 150, 50)])
  expect detail(first) == "That's too far for a twig."
  expect first.count(css(".wanted")) == 1 and first.is_visible("Do it")
  lay(second, one_astray[1..])
  expect mark(first) is none
  expect ask(first) == "1 twig has to go. Then lay 1." and drawn_twigs(first).size == 2
}

test "Do it is saved, and other tabs show it" {
  (first, second) = (with_line_shown(), open_tab("/?cellar=7"))
  first.click("Do it")
  expect detail(first) == "That twig joins two circuits into one."
  first.reload()
  expect drawn_twigs(first).size == 2 and drawn_twigs(second) == drawn_twigs(first)
}

test "any change of the twigs, a reload or another cellar starts the hints again" {
  tab = with_line_shown()
  each(
    lay(tab, one_astray[1..]),
    tab.press_in(css(".twig"), "enter"),
    tab.click("Clear"),
    tab.click("Undo"),
    tab.reload(),
    visit_next_door_and_return(tab),
  )
  expect mark(tab) is none
  tab.click("Hint")
  expect mark(tab) is none
}

fn visit_next_door_and_return(tab: BrowserTab) {
  tab.click("Cellars")
  tab.click("8. The long way round")
  expect mark(tab) is none
  tab.back()
}

test "Redo starts the hints again" {
  tab = open_with(7, one_astray)
  tab.click("Undo")
  for _ in 0..3 { tab.click("Hint") }
  tab.click("Redo")
  expect mark(tab) is none and ask(tab) == "1 twig has to go. Then lay 1."
}

test "holding a peg, a walk or a move in another cellar doesn't start the hints again" {
  set_time_limit(120s)
  tab = open_tab("/?cellar=7")
  expect ask(tab) == "Lay 2 twigs."
  for shape in [".ringed", ".wanted"] {
    tab.click("Hint")
    choose(tab, point(10, 12))
    walk_to_the_end(tab)
    open_with(1, [wall_to_jar]).click("Clear")
    expect tab.count(css(shape)) == 1
  }

  expect tab.is_visible("Do it")
}

test "Hint stops a walk" {
  tab = open_tab("/?cellar=1")
  tab.click("Let her walk")
  wait(500ms)
  expect ask(tab) == "Lay 1 twig." and tab.is_visible("Let her walk")
}

test "a double click on Hint doesn't go on to Do it" {
  tab = open_with(7, one_astray)
  tab.click("Hint")
  tab.double_click("Hint")
  expect tab.is_visible("Do it") and drawn_twigs(tab).size == 2
}
