// Page tests of what outlasts a crash, or a new version of the page.
import random
import test_tabs { BrowserTab, TabStorageArea, css, open_blank_tab, open_tab, wait }
import ./cellars/stairs { cellar_at }
import ./playing { drawn_twigs, label, lay, walk_to_the_end }
import ./rules/geometry { side }
import ./sample_twigs { second_answer, slat_to_jar }

with test_tabs

data Saved { area: TabStorageArea, key: Text, text: Text? }

fn saved_in(tab: BrowserTab, area: TabStorageArea) -> List<Saved> {
  tab.stored_keys(area).map(key => Saved { area, key, text: tab.stored(area, key) })
}

fn all_saved(tab: BrowserTab) -> List<Saved> { saved_in(tab, :local) + saved_in(tab, :unsent) }

// A killed browser goes back to what it last wrote to disk. Stet then puts back the area :unsent,
// a moment after the page has opened.
fn crash(tab: BrowserTab, on_disk: [Saved], address: Str) {
  lasting = saved_in(tab, :unsent)
  for it in all_saved(tab) { tab.store(it.area, it.key, none, is_heard: false) }
  for it in on_disk { tab.store(it.area, it.key, it.text, is_heard: false) }
  wait(5s)
  tab.visit(address)
  for it in lasting { tab.store(it.area, it.key, it.text) }
}

// All that the page shows, and then the list of cellars.
fn shown(tab: BrowserTab) -> Text {
  screen = tab.screen()
  tab.click("Cellars")
  "{screen} {tab.texts(css("dialog a"))}"
}

type Step = lay_or_pick_up | win | clear | undo | toggle_sound

fn take_step(tab: BrowserTab, step: Step, depth: Int) {
  answer = cellar_at(depth).answer
  match step {
    :lay_or_pick_up => if tab.count(label(answer[0])) == 1 {
      tab.press_in(label(answer[0]), "enter")
    } else {
      lay(tab, answer[..1])
    }
    :win => {
      tab.press("c")
      lay(tab, answer)
      walk_to_the_end(tab)
    }
    :clear => tab.press("c")
    :undo => tab.press("ctrl+z")
    :toggle_sound => tab.click(css(`[aria-label^="Turn sound"]`))
  }
}

test "whatever a crash takes, the page ends up just as a reload would have left it" {
  set_time_limit(240s)
  var rng = random.new(each(0..3))
  var steps = Step.all[..] + Step.all
  rng.shuffle(edit steps)
  tab = open_tab("/?cellar=1")
  var disks: List<List<Saved>> = [all_saved(tab)]
  for i, step in steps {
    depth = 1 + i / 4 % 2
    if i % 4 == 0 { tab.visit("/?cellar={depth}") }
    take_step(tab, step, depth)
    disks.push(all_saved(tab))
  }

  for address in ["/?cellar=1", "/?cellar=2"] {
    tab.visit(address)
    reloaded = shown(tab)
    for on_disk in [disks[0], disks[rng.below(disks.size)]] {
      crash(tab, on_disk, address)
      expect shown(tab) == reloaded
    }
  }
}

// The earlier page wrote this, after a win in cellar 1 and one twig in cellar 2.
const earlier_save = `{"visits":[`
  + `{"depth":1,"twigs":[{"from":{"x":118,"y":22},"to":{"x":114,"y":52}}],"is_solved":true},`
  + `{"depth":2,"twigs":[{"from":{"x":34,"y":26},"to":{"x":45,"y":0}}],"is_solved":false}]}`

fn open_after_earlier_page() -> BrowserTab {
  tab = open_blank_tab()
  tab.store(:local, "one-feeler", earlier_save)
  tab.store(:local, "one-feeler-sound", "false")
  tab.visit("/")
  tab
}

test "what the earlier page saved is kept, and a twig of its that's cleared stays away" {
  tab = open_after_earlier_page()
  expect tab.address() == "/?cellar=2" and drawn_twigs(tab) == second_answer[..1]
  expect tab.is_disabled("Undo") and tab.is_visible("Turn sound on")
  tab.click("Clear")
  tab.reload()
  expect drawn_twigs(tab).is_empty()
  tab.visit("/?cellar=1")
  expect drawn_twigs(tab) == [slat_to_jar]
  tab.click("Cellars")
  expect tab.texts(css("a.solved .name")) == ["1. The jam jar"]
}

test "a tab that still has the earlier page loses no move, and brings back no twig that was cleared" {
  tab = open_after_earlier_page()
  tab.click("Clear")
  tab.visit("/?cellar=1")
  is_heard = each(false, true)
  tab.store(:local, "one-feeler", earlier_save.replace("114", "102"), is_heard: is_heard)
  if not is_heard { tab.reload() }
  expect drawn_twigs(tab) == [side(118, 22, 102, 52)]
  tab.click("Clear")
  for depth in 1..=2 {
    tab.visit("/?cellar={depth}")
    expect drawn_twigs(tab).is_empty()
  }
}

test "what the earlier page saved is still there when storage is full" {
  tab = open_blank_tab()
  tab.store(:local, "one-feeler", earlier_save)
  tab.set_storage_full(true)
  tab.visit("/")
  expect drawn_twigs(tab) == second_answer[..1]
  tab.set_storage_full(false)
  tab.click("Clear")
  tab.reload()
  expect drawn_twigs(tab).is_empty()
  tab.visit("/?cellar=1")
  expect drawn_twigs(tab) == [slat_to_jar]
}
