// Page tests of going from cellar to cellar, and of what's remembered.
import test_tabs { TabStorageArea, css, open_tab, wait }
import ./cellars/pinned { published_cellar }
import ./cellars/stairs { cellar_at }
import ./playing { choose, drawn_twigs, headline, lay, walk_to_the_end }
import ./rules/geometry { point }
import ./rules/vector { Vector, beside }
import ./sample_twigs { second_answer, wall_to_jar }

with test_tabs

test "the named cellars and the first deep one can be played through" {
  set_time_limit(120s)
  tab = open_tab("/")
  for depth in 1..=13 {
    expect tab.is_visible("Cellar {depth}") and tab.is_visible("Crumbs in order") == (depth >= 7)
    lay(tab, cellar_at(depth).answer)
    walk_to_the_end(tab)
    expect headline(tab) == "Home, with every crumb!"
    tab.click("Next cellar")
  }

  tab.click("Cellars")
  expect tab.count(css("a.solved")) == 13 and tab.count(css("dialog a")) == 14
}

test "twigs and wins outlast a reload, and a failed walk isn't a win" {
  tab = open_tab("/")
  walk_to_the_end(tab)
  lay(tab, [wall_to_jar])
  tab.visit("/")
  expect tab.is_visible("Cellar 1") and tab.count(css(".twig")) == 1
  walk_to_the_end(tab)
  tab.visit("/")
  expect tab.address() == "/?cellar=2" and tab.count(css(".twig")) == 0
}

test "a win keeps the twigs that won it, and outlasts them" {
  tab = open_tab("/?cellar=1")
  lay(tab, [wall_to_jar])
  walk_to_the_end(tab)
  tab.reload()
  expect tab.count(css(".twig")) == 1
  tab.click("Clear")
  walk_to_the_end(tab)
  tab.reload()
  tab.click("Cellars")
  expect tab.texts(css("a.solved .name")) == ["1. The jam jar"]
}

test "a twig that was taken away stays away after a reload" {
  tab = open_tab("/")
  lay(tab, [wall_to_jar])
  each(tab.click("Undo"), tab.click("Clear"), tab.press_in(css(".twig"), "enter"))
  tab.reload()
  expect tab.is_visible("1 twig left")
}

test "leaving in the middle of a winning walk solves neither cellar, and Back returns" {
  tab = open_tab("/")
  lay(tab, [wall_to_jar])
  tab.click("Let her walk")
  tab.click("Cellars")
  tab.click("4. The lodger")
  wait(20s)
  expect tab.texts(css("h2")) == ["The lodger"]
  choose(tab, point(10, 12))
  tab.back()
  expect tab.is_visible("Cellar 1")
    and tab.count(css(".twig")) == 1
    and tab.count(css(".draft")) == 0
  tab.click("Cellars")
  expect tab.count(css("a.solved")) == 0
}

test "an address that names no cellar opens the first" {
  tab = open_tab("/?cellar={each("0", "101", "-3", "attic", "")}")
  expect tab.is_visible("Cellar 1") and tab.address() == "/?cellar=1"
}

test "there's no cellar after the last" {
  tab = open_tab("/?cellar=100")
  lay(tab, cellar_at(100).answer)
  walk_to_the_end(tab)
  expect headline(tab) == "Home, with every crumb!" and not tab.is_visible("Next cellar")
}

test "someone who has solved every cellar can still choose any of them" {
  set_time_limit(120s)
  tab = open_tab("/")
  visits = List.filled_by(100, i => `{"is_solved":true,"depth":` + "{i + 1}" + `}`)
  tab.store(:unsent, "one-feeler", `{"visits":[` + visits.join(",") + `]}`)
  tab.visit("/")
  tab.click("Cellars")
  expect tab.count(css("a.solved")) == 100
}

test "a cellar that was reached by its address stays in the list once it has twigs or a win" {
  tab = open_tab("/?cellar=15")
  lay(tab, cellar_at(15).answer)
  is_won = each(false, true)
  if is_won { walk_to_the_end(tab) }
  tab.visit("/?cellar=1")
  tab.click("Cellars")
  expect tab.count(css("dialog a")) == if is_won { 16 } else { 15 }
}

test "two tabs keep each other's twigs" {
  (first, second) = (open_tab("/?cellar=1"), open_tab("/?cellar=2"))
  lay(first, cellar_at(1).answer)
  lay(second, second_answer)
  first.reload()
  second.reload()
  expect first.count(css(".twig")) == 1 and second.count(css(".twig")) == 3
}

test "a saved twig that breaks the rules is left out" {
  tab = open_tab("/")
  too_long = `{"from":{"x":0,"y":0},"to":{"x":114,"y":72}}`
  sound = `{"from":{"x":115,"y":100},"to":{"x":114,"y":72}}`
  tab.store(
    :unsent,
    "one-feeler",
    `{"visits":[{"depth":1,"twigs":[` + too_long + "," + sound + `]}]}`,
  )
  tab.reload()
  expect drawn_twigs(tab) == [wall_to_jar]
}

// The generator uses sines and square roots, and the page works those out in JavaScript.
test "the page digs the published cellars, as their maps show" {
  set_time_limit(120s)
  tab = open_tab("/?cellar=100")
  tab.click("Cellars")
  for depth in 1..=100 {
    room = published_cellar(depth)
    map = "dialog a:nth-of-type({depth}) .map"
    walls = room.walls().map(it => "M{it.from.x},{it.from.y} {it.to.x},{it.to.y}")
    expect tab.attribute(css("{map} path"), "d") == walls.join("")
    for i, place in room.crumbs + room.webs {
      dot = css("{map} circle:nth-of-type({i + 1})")
      [x, y] = ["cx", "cy"].filter_map(name => (try tab.attribute(dot, name)).to_float())
        else panic("a dot has no place")
      expect Vector { x, y }.distance(beside(place)) < 0.01
    }
  }
}

test "progress that can't be read starts afresh, and its text is kept" {
  tab = open_tab("/?cellar=1")
  area = each(TabStorageArea.local, TabStorageArea.unsent)
  tab.store(area, "one-feeler", "gnawed by mice")
  tab.reload()
  expect tab.is_visible("1 twig left")
  lay(tab, [wall_to_jar])
  tab.reload()
  expect tab.is_visible("0 twigs left")
  expect tab.stored(area, "one-feeler.unread") == "gnawed by mice"
}

test "Undo doesn't outlast a visit" {
  tab = open_tab("/?cellar=1")
  lay(tab, [wall_to_jar])
  tab.click("Clear")
  expect tab.is_enabled("Undo")
  tab.reload()
  expect tab.is_disabled("Undo")
}
