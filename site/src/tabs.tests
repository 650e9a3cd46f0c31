// Page tests of one cellar that's open in two tabs.
import test_tabs { BrowserTab, css, open_tab }
import ./cellars/stairs { cellar_at }
import ./playing { lay }
import ./rules/geometry { Side }

with test_tabs

test "a move in a tab that was left open doesn't erase the twigs that were laid in another" {
  answer = cellar_at(12).answer
  (forgotten, other) = (open_tab("/?cellar=12"), open_tab("/?cellar=12"))
  lay(other, answer[1..])
  other.close()
  lay(forgotten, answer[..1])
  forgotten.reload()
  expect forgotten.count(css(".twig")) == 6
}

test "Undo and then Redo don't erase the twigs that were laid in another tab" {
  answer = cellar_at(12).answer
  first = open_tab("/?cellar=12")
  lay(first, answer[..1])
  second = open_tab("/?cellar=12")
  lay(second, answer[1..])
  second.close()
  first.click("Undo")
  first.click("Redo")
  first.reload()
  expect first.count(css(".twig")) == 6
}

type Player = Int where 0 <= it < 2
type TwigNumber = Int where 0 <= it < 3
type Step = lay_or_pick_up(TwigNumber) | clear | undo | redo | reload

// The floors that one tab's Undo and Redo lead to.
data Memory { past: List<List<Side>> = [], future: List<List<Side>> = [] }

fn Memory.record(edit self, before: [Side]) {
  @past.push(before)
  @future.clear()
}

fn label(twig: Side) -> Text {
  "Pick up the twig from {twig.from.x}, {twig.from.y} to {twig.to.x}, {twig.to.y}"
}

// Takes a step in a tab, and returns the twigs that should then be on the floor.
fn take_step(tab: BrowserTab, step: Step, floor: List<Side>, edit memory: Memory) -> List<Side> {
  match step {
    :lay_or_pick_up(number) => {
      twig = cellar_at(2).answer[number]
      memory.record(floor)
      if floor.has(twig) {
        tab.press_in(label(twig), "enter")
        return floor.filter(other => other != twig)
      }

      lay(tab, [twig])
      floor + [twig]
    }
    :clear => {
      tab.press("c")
      if not floor.is_empty() { memory.record(floor) }
      []
    }
    :undo => {
      tab.press("ctrl+z")
      earlier = memory.past.pop() else return floor
      memory.future.push(floor)
      earlier
    }
    :redo => {
      tab.press("ctrl+shift+z")
      later = memory.future.pop() else return floor
      memory.past.push(floor)
      later
    }
    :reload => {
      tab.reload()
      memory = Memory {}
      floor
    }
  }
}

test "two tabs play on one floor, and Undo in either takes back just the latest change" (
  steps: [(Player, Step); 10],
) {
  set_time_limit(120s)
  tabs = [open_tab("/?cellar=2"), open_tab("/?cellar=2")]
  var floor = List<Side>(), memories = [Memory {}, Memory {}]
  for (player, step) in steps {
    after = take_step(tabs[player], step, floor, edit memories[player])
    if after != floor { memories[1 - player].record(floor) }
    floor = after
    for tab in tabs {
      expect tab.count(css(".twig")) == floor.size
      for twig in floor { expect tab.count(label(twig)) == 1 }
    }
  }
}
