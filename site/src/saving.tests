// Page tests of saving, from an ordinary reload to a crash.
import random
import test_tabs { BrowserTab, TabStorageArea, css, open_blank_tab, open_tab, wait }
import ./cellars/stairs { cellar_at }
import ./playing { detail, drawn_twigs, label, lay, open_with, solved_cellars, walk_to_the_end }
import ./rules/geometry { side }
import ./sample_saves { Visit, earlier_save, store_save }
import ./sample_twigs { door_to_jar, second_answer, slat_to_jar, wall_to_jar }

with test_tabs

// What outlasts a reload.

test "twigs and wins outlast a reload, and a failed walk isn't a win" {
  tab = open_tab("/")
  walk_to_the_end(tab)
  lay(tab, [wall_to_jar])
  tab.visit("/")
  expect tab.is_visible("Cellar 1") and tab.count(css(".twig")) == 1
  walk_to_the_end(tab)
  tab.visit("/")
  expect tab.address() == "/?cellar=2" and tab.count(css(".twig")) == 0
}

test "a win keeps the twigs that won it, and outlasts them" {
  tab = open_tab("/?cellar=1")
  lay(tab, [wall_to_jar])
  walk_to_the_end(tab)
  tab.reload()
  expect tab.count(css(".twig")) == 1
  tab.click("Clear")
  walk_to_the_end(tab)
  tab.reload()
  expect solved_cellars(tab) == ["1. The jam jar"]
}

test "a twig that was taken away stays away after a reload" {
  tab = open_tab("/")
  lay(tab, [wall_to_jar])
  each(tab.click("Undo"), tab.click("Clear"), tab.press_in(css(".twig"), "enter"))
  tab.reload()
  expect tab.is_visible("1 twig left")
}

test "sound stays off after a reload" {
  tab = open_tab("/")
  tab.click("Turn sound off")
  tab.reload()
  expect tab.is_visible("Turn sound on")
}

// Saves that are damaged, or can't be written.

test "a saved twig that breaks the rules is left out" {
  tab = open_tab("/")
  too_long = side(0, 0, 114, 72)
  store_save(tab, :unsent, [Visit { depth: 1, twigs: [too_long, wall_to_jar] }])
  tab.reload()
  expect drawn_twigs(tab) == [wall_to_jar]
}

test "progress that can't be read starts afresh, and its text is kept" {
  tab = open_tab("/?cellar=1")
  area = each(TabStorageArea.local, TabStorageArea.unsent)
  tab.store(area, "one-feeler", "gnawed by mice")
  tab.reload()
  expect tab.is_visible("1 twig left")
  lay(tab, [wall_to_jar])
  tab.reload()
  expect tab.is_visible("0 twigs left")
  expect tab.stored(area, "one-feeler.unread") == "gnawed by mice"
}

test "twigs that couldn't be saved stay on the floor when the player comes back to the tab" {
  tab = open_tab("/?cellar=1")
  if each(false, true) {
    lay(tab, [door_to_jar])
    tab.click("Clear")
  }

  tab.set_storage_full(true)
  lay(tab, [wall_to_jar])
  tab.hide()
  tab.show()
  expect drawn_twigs(tab) == [wall_to_jar]
}

// Two tabs that both save.

test "two tabs keep each other's twigs" {
  (first, second) = (open_tab("/?cellar=1"), open_tab("/?cellar=2"))
  lay(first, cellar_at(1).answer)
  lay(second, second_answer)
  first.reload()
  second.reload()
  expect first.count(css(".twig")) == 1 and second.count(css(".twig")) == 3
}

test "a move in a tab that was left open doesn't erase the twigs that were laid in another" {
  answer = cellar_at(12).answer
  (forgotten, other) = (open_tab("/?cellar=12"), open_tab("/?cellar=12"))
  lay(other, answer[1..])
  other.close()
  lay(forgotten, answer[..1])
  forgotten.reload()
  expect forgotten.count(css(".twig")) == 6
}

test "Undo and then Redo don't erase the twigs that were laid in another tab" {
  answer = cellar_at(12).answer
  first = open_tab("/?cellar=12")
  lay(first, answer[..1])
  second = open_tab("/?cellar=12")
  lay(second, answer[1..])
  second.close()
  first.click("Undo")
  first.click("Redo")
  first.reload()
  expect first.count(css(".twig")) == 6
}

test "a win doesn't erase another tab's twigs, and that tab's Clear doesn't erase the win" {
  first = open_tab("/?cellar=1")
  lay(first, [wall_to_jar])
  first.click("Let her walk")
  store_save(first, :unsent, [Visit { depth: 1, twigs: [door_to_jar] }], is_heard: false)
  first.click("Skip to the end")
  first.reload()
  expect drawn_twigs(first) == [door_to_jar]
  open_tab("/?cellar=1").click("Clear")
  first.visit("/")
  expect first.address() == "/?cellar=2"
}

// A crash. test/killed-browser.mjs tries a real one.

data Saved { area: TabStorageArea, key: Text, text: Text? }

fn saved_in(tab: BrowserTab, area: TabStorageArea) -> List<Saved> {
  tab.stored_keys(area).map(key => Saved { area, key, text: tab.stored(area, key) })
}

fn all_saved(tab: BrowserTab) -> List<Saved> { saved_in(tab, :local) + saved_in(tab, :unsent) }

// A killed browser goes back to what it last wrote to disk. Stet then puts back the area :unsent,
// a moment after the page has opened.
fn crash(tab: BrowserTab, on_disk: [Saved], address: Str) {
  lasting = saved_in(tab, :unsent)
  for it in all_saved(tab) { tab.store(it.area, it.key, none, is_heard: false) }
  for it in on_disk { tab.store(it.area, it.key, it.text, is_heard: false) }
  wait(5s)
  tab.visit(address)
  for it in lasting { tab.store(it.area, it.key, it.text) }
}

// All that the page shows, and then the list of cellars.
fn shown(tab: BrowserTab) -> Text {
  screen = tab.screen()
  tab.click("Cellars")
  "{screen} {tab.texts(css("dialog a"))}"
}

type Step = lay_or_pick_up | win | clear | undo | toggle_sound

fn take_step(tab: BrowserTab, step: Step, depth: Int) {
  answer = cellar_at(depth).answer
  match step {
    :lay_or_pick_up => if tab.count(label(answer[0])) == 1 {
      tab.press_in(label(answer[0]), "enter")
    } else {
      lay(tab, answer[..1])
    }
    :win => {
      tab.press("c")
      lay(tab, answer)
      walk_to_the_end(tab)
    }
    :clear => tab.press("c")
    :undo => tab.press("ctrl+z")
    :toggle_sound => tab.click(css(`[aria-label^="Turn sound"]`))
  }
}

test "whatever a crash takes, the page ends up just as a reload would have left it" {
  set_time_limit(240s)
  var rng = random.new(each(0..3))
  var steps = Step.all[..] + Step.all
  rng.shuffle(edit steps)
  tab = open_tab("/?cellar=1")
  var disks: List<List<Saved>> = [all_saved(tab)]
  for i, step in steps {
    depth = 1 + i / 4 % 2
    if i % 4 == 0 { tab.visit("/?cellar={depth}") }
    take_step(tab, step, depth)
    disks.push(all_saved(tab))
  }

  for address in ["/?cellar=1", "/?cellar=2"] {
    tab.visit(address)
    reloaded = shown(tab)
    for on_disk in [disks[0], disks[rng.below(disks.size)]] {
      crash(tab, on_disk, address)
      expect shown(tab) == reloaded
    }
  }
}

// What the earlier page saved.

fn open_after_earlier_page() -> BrowserTab {
  tab = open_blank_tab()
  tab.store(:local, "one-feeler", earlier_save)
  tab.store(:local, "one-feeler-sound", "false")
  tab.visit("/")
  tab
}

test "what the earlier page saved is kept, and a twig of its that's cleared stays away" {
  tab = open_after_earlier_page()
  expect tab.address() == "/?cellar=2" and drawn_twigs(tab) == second_answer[..1]
  expect tab.is_disabled("Undo") and tab.is_visible("Turn sound on")
  tab.click("Clear")
  tab.reload()
  expect drawn_twigs(tab).is_empty()
  tab.visit("/?cellar=1")
  expect drawn_twigs(tab) == [slat_to_jar]
  expect solved_cellars(tab) == ["1. The jam jar"]
}

test "a tab that still has the earlier page loses no move, and brings back no twig that was cleared" {
  tab = open_after_earlier_page()
  tab.click("Clear")
  tab.visit("/?cellar=1")
  is_heard = each(false, true)
  tab.store(:local, "one-feeler", earlier_save.replace("114", "102"), is_heard: is_heard)
  if not is_heard { tab.reload() }
  expect drawn_twigs(tab) == [side(118, 22, 102, 52)]
  tab.click("Clear")
  for depth in 1..=2 {
    tab.visit("/?cellar={depth}")
    expect drawn_twigs(tab).is_empty()
  }
}

test "the earlier page's save is copied as this page opens, and is left as it was" {
  tab = open_after_earlier_page()
  expect tab.stored(:local, "one-feeler") == earlier_save
  expect tab.stored(:local, "one-feeler-taken-in") == earlier_save
  expect tab.stored(:unsent, "one-feeler")
    == earlier_save.replace(`}]}`, `}],"saved_at":"1970-01-01T00:00:00.000Z"}`)
}

test "a win in a tab that still has the earlier page shows at once, and disturbs no other cellar" {
  tab = open_with(2, second_answer[..1])
  said = detail(tab)
  store_save(tab, :local, [Visit { depth: 1, twigs: [slat_to_jar], is_solved: true }])
  expect drawn_twigs(tab) == second_answer[..1] and detail(tab) == said
  expect solved_cellars(tab) == ["1. The jam jar"]
  tab.click(css("a.solved"))
  expect tab.is_visible("Cellar 1") and drawn_twigs(tab) == [slat_to_jar]
}

test "the sound that the earlier page left off can be turned on and off, in every tab" {
  (first, second) = (open_after_earlier_page(), open_tab("/"))
  for (pressed, offered) in [
    ("Turn sound on", "Turn sound off"), ("Turn sound off", "Turn sound on"),
  ] {
    first.click(pressed)
    expect first.is_visible(offered) and second.is_visible(offered)
    for tab in [first, second] {
      tab.reload()
      expect tab.is_visible(offered)
    }
  }
}

test "what the earlier page saved is still there when storage is full" {
  tab = open_blank_tab()
  tab.store(:local, "one-feeler", earlier_save)
  tab.set_storage_full(true)
  tab.visit("/")
  expect drawn_twigs(tab) == second_answer[..1]
  tab.set_storage_full(false)
  tab.click("Clear")
  tab.reload()
  expect drawn_twigs(tab).is_empty()
  tab.visit("/?cellar=1")
  expect drawn_twigs(tab) == [slat_to_jar]
}
