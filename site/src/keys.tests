// Page tests of keys that are held down until they repeat.
import test_tabs { BrowserTab, css, open_tab }
import ./play/commands { Command }
import ./playing { choose, detail, lay }
import ./rules/geometry { point }
import ./sample_twigs { second_answer }

with test_tabs

fn hold(tab: BrowserTab, key: Str, repeats: Int) {
  tab.key_down(key)
  for _ in 0..repeats { tab.key_repeat(key) }
  tab.key_up(key)
}

test "a long press of Enter takes hold of a peg, and keeps it" {
  tab = open_tab("/")
  tab.focus("Peg at 115, 100")
  hold(tab, "enter", 1)
  expect tab.attribute("Peg at 115, 100", "aria-pressed") == "true"
}

test "a long press of H gives one hint, and not the whole answer" {
  tab = open_tab("/?cellar=12")
  hold(tab, "h", 5)
  expect detail(tab) == "Lay 6 twigs." and tab.count(css(".hint")) == 0
}

test "a long press on the Hint button is one press, and so is one on Do it" {
  key = each("enter", "space")
  tab = open_tab("/?cellar=7")
  tab.focus("Hint")
  for words in ["Lay 2 twigs.", "Lay a twig from the ringed peg.", "Lay a twig on the blue line."] {
    hold(tab, key, 5)
    expect detail(tab) == words and tab.count(css(".twig")) == 0
  }

  hold(tab, key, 5)
  expect detail(tab) == "That twig joins two circuits into one." and tab.is_focused("Hint")
}

// What the page shows after a key is pressed on a control, in a cellar that's partly played.
fn after_press(control: Str, key: Str, repeats: Int) -> Text {
  tab = open_tab("/?cellar=2", browser: "held for {repeats}")
  lay(tab, second_answer[..1])
  choose(tab, point(44, 44))
  tab.focus(control)
  hold(tab, key, repeats)
  tab.screen()
}

test "a long press on any control does just what a short one does" {
  control = each("Peg at 44, 44", "Peg at 65, 56", css(".twig"), "Hint", "Let her walk")
  key = each("enter", "space")
  expect after_press(control, key, 1) == after_press(control, key, 0)
}

test "a long press of a shortcut does just what a short one does, unless it's Undo or Redo" {
  command = each(Command.all.filter(it => it is not :undo | :redo))
  expect after_press("Cellars", command.keys, 1) == after_press("Cellars", command.keys, 0)
}

test "Undo and Redo go on for as long as their keys are held" {
  tab = open_tab("/?cellar=2")
  lay(tab, second_answer)
  tab.key_down("ctrl")
  hold(tab, "z", 2)
  expect tab.is_visible("3 twigs left")
  tab.key_down("shift")
  hold(tab, "z", 1)
  expect tab.is_visible("1 twig left")
}
