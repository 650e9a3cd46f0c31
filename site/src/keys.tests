// Page tests of keys that are held down until they repeat.
import test_tabs { BrowserTab, css, open_tab }

with test_tabs

fn hold(tab: BrowserTab, key: Str, repeats: Int) {
  tab.key_down(key)
  for _ in 0..repeats { tab.key_repeat(key) }
  tab.key_up(key)
}

test "a long press of Enter takes hold of a peg, and keeps it" {
  tab = open_tab("/")
  tab.focus("Peg at 115, 100")
  hold(tab, "enter", 1)
  expect tab.attribute("Peg at 115, 100", "aria-pressed") == "true"
}

test "a long press of H gives one hint, and not the whole answer" {
  tab = open_tab("/?cellar=12")
  hold(tab, "h", 5)
  expect tab.count(css(".hint")) == 1
}
