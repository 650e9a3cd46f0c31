// Page tests of one cellar that's open in two tabs.
import test_tabs { css, open_tab }
import ./cellars/stairs { cellar_at }
import ./playing { lay }

with test_tabs

test "a move in a tab that was left open doesn't erase the twigs that were laid in another" {
  answer = cellar_at(12).answer
  (forgotten, other) = (open_tab("/?cellar=12"), open_tab("/?cellar=12"))
  lay(other, answer[1..])
  other.close()
  lay(forgotten, answer[..1])
  forgotten.reload()
  expect forgotten.count(css(".twig")) == 6
}

test "Undo and then Redo don't erase the twigs that were laid in another tab" {
  answer = cellar_at(12).answer
  first = open_tab("/?cellar=12")
  lay(first, answer[..1])
  second = open_tab("/?cellar=12")
  lay(second, answer[1..])
  second.close()
  first.click("Undo")
  first.click("Redo")
  first.reload()
  expect first.count(css(".twig")) == 6
}
