// Page tests of keeping two tabs in step. saving.tests checks that neither erases the other's
// saves.
import random
import test_tabs { BrowserTab, css, open_tab }
import ./playing { detail, drawn_twigs, label, lay }
import ./rules/geometry { Side }
import ./sample_saves { Visit, store_save }
import ./sample_twigs { door_to_jar, second_answer, wall_to_jar }

with test_tabs

test "a tab that missed a move catches up when it's shown" {
  tab = open_tab("/?cellar=1")
  tab.hide()
  store_save(tab, :unsent, [Visit { depth: 1, twigs: [door_to_jar] }], is_heard: false)
  tab.show()
  expect drawn_twigs(tab) == [door_to_jar]
}

test "a move in another tab calls her home, unless it's in another cellar" {
  (first, second) = (open_tab("/?cellar=1"), open_tab("/?cellar=2"))
  lay(first, [wall_to_jar])
  first.click("Let her walk")
  lay(second, second_answer)
  expect first.is_visible("Skip to the end")
  second.visit("/?cellar=1")
  second.click("Clear")
  expect detail(first) == "The twigs were moved in another tab."
    and first.is_visible("Let her walk")
}

type Step = lay_or_pick_up(Int) | clear | undo | redo | reload

const steps: List<Step> = [
  :lay_or_pick_up(0), :lay_or_pick_up(1), :lay_or_pick_up(2), :clear, :undo, :undo, :redo, :reload,
]

// The floors that one tab's Undo and Redo lead to.
data Memory { past: List<List<Side>> = [], future: List<List<Side>> = [] }

fn Memory.record(edit self, before: [Side]) {
  @past.push(before)
  @future.clear()
}

// Takes a step in a tab, and returns the twigs that should then be on the floor.
fn take_step(tab: BrowserTab, step: Step, floor: List<Side>, edit memory: Memory) -> List<Side> {
  match step {
    :lay_or_pick_up(number) => {
      twig = second_answer[number]
      memory.record(floor)
      if floor.has(twig) {
        tab.press_in(label(twig), "enter")
        return floor.filter(other => other != twig)
      }

      lay(tab, [twig])
      floor + [twig]
    }
    :clear => {
      tab.press("c")
      if not floor.is_empty() { memory.record(floor) }
      []
    }
    :undo => {
      tab.press("ctrl+z")
      earlier = memory.past.pop() else return floor
      memory.future.push(floor)
      earlier
    }
    :redo => {
      tab.press("ctrl+shift+z")
      later = memory.future.pop() else return floor
      memory.past.push(floor)
      later
    }
    :reload => {
      tab.reload()
      memory = Memory {}
      floor
    }
  }
}

test "two tabs play on one floor, and Undo in either takes back just the latest change" {
  set_time_limit(120s)
  tabs = [open_tab("/?cellar=2"), open_tab("/?cellar=2")]
  var floor = List<Side>(), memories = [Memory {}, Memory {}]
  var rng = random.new(each(0..4))
  for _ in 0..40 {
    (player, step) = (rng.below(2), steps[rng.below(steps.size)])
    after = take_step(tabs[player], step, floor, edit memories[player])
    if after != floor { memories[1 - player].record(floor) }
    floor = after
    for tab in tabs {
      expect tab.count(css(".twig")) == floor.size
      for twig in floor { expect tab.count(label(twig)) == 1 }
    }
  }
}

test "all that a tab missed while it was away is one step, but a hidden tab misses nothing" {
  is_heard = each(false, true)
  (tab, other) = (open_tab("/?cellar=2"), open_tab("/?cellar=2", browser: "other"))
  for it in [tab, other] { lay(it, second_answer[..1]) }
  tab.hide()
  for twig in second_answer[1..] {
    lay(other, [twig])
    tab.store(:unsent, "one-feeler", other.stored(:unsent, "one-feeler"), is_heard: is_heard)
  }

  tab.show()
  tab.click("Undo")
  expect drawn_twigs(tab) == second_answer[..if is_heard { 2 } else { 1 }]
  tab.click("Redo")
  expect drawn_twigs(tab) == second_answer and tab.is_disabled("Redo")
}
