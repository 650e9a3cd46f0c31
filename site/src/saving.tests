// Page tests of what outlasts a crash.
import random
import test_tabs { BrowserTab, TabStorageArea, css, open_blank_tab, open_tab, wait }
import ./cellars/stairs { cellar_at }
import ./playing { detail, floor, label, lay, walk_to_the_end }

with test_tabs

data Saved { area: TabStorageArea, key: Text, text: Text? }

fn saved_in(tab: BrowserTab, area: TabStorageArea) -> List<Saved> {
  tab.stored_keys(area).map(key => Saved { area, key, text: tab.stored(area, key) })
}

fn all_saved(tab: BrowserTab) -> List<Saved> { saved_in(tab, :local) + saved_in(tab, :unsent) }

// A killed browser goes back to what it last wrote to disk. Stet then puts back the area :unsent,
// a moment after the page has opened.
fn crash(tab: BrowserTab, on_disk: [Saved], address: Str) {
  lasting = saved_in(tab, :unsent)
  for it in all_saved(tab) { tab.store(it.area, it.key, none, is_heard: false) }
  for it in on_disk { tab.store(it.area, it.key, it.text, is_heard: false) }
  wait(5s)
  tab.visit(address)
  for it in lasting { tab.store(it.area, it.key, it.text) }
}

// All that the page shows, and then the list of cellars.
fn shown(tab: BrowserTab) -> Text {
  screen = tab.screen()
  tab.click("Cellars")
  "{screen} {tab.texts(css("dialog a"))}"
}

type Step = lay_or_pick_up | win | clear | undo | toggle_sound

fn take_step(tab: BrowserTab, step: Step, depth: Int) {
  answer = cellar_at(depth).answer
  match step {
    :lay_or_pick_up => if tab.count(label(answer[0])) == 1 {
      tab.press_in(label(answer[0]), "enter")
    } else {
      lay(tab, answer[..1])
    }
    :win => {
      tab.press("c")
      lay(tab, answer)
      walk_to_the_end(tab)
    }
    :clear => tab.press("c")
    :undo => tab.press("ctrl+z")
    :toggle_sound => tab.click(css(`[aria-label^="Turn sound"]`))
  }
}

test "whatever a crash takes, the page ends up just as a reload would have left it" {
  set_time_limit(240s)
  var rng = random.new(each(0..3))
  var steps = Step.all[..] + Step.all
  rng.shuffle(edit steps)
  tab = open_tab("/?cellar=1")
  var disks: List<List<Saved>> = [all_saved(tab)]
  for i, step in steps {
    depth = 1 + i / 4 % 2
    if i % 4 == 0 { tab.visit("/?cellar={depth}") }
    take_step(tab, step, depth)
    disks.push(all_saved(tab))
  }

  for address in ["/?cellar=1", "/?cellar=2"] {
    tab.visit(address)
    reloaded = shown(tab)
    for on_disk in [disks[0], disks[rng.below(disks.size)]] {
      crash(tab, on_disk, address)
      expect shown(tab) == reloaded
    }
  }
}
