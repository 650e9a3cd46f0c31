// Page tests of going from cellar to cellar.
import test_tabs { css, open_tab, wait }
import ./cellars/pinned { published_cellar }
import ./cellars/stairs { cellar_at }
import ./playing { choose, headline, lay, walk_to_the_end }
import ./rules/geometry { point }
import ./rules/vector { Vector, beside }
import ./sample_saves { Visit, store_save }
import ./sample_twigs { wall_to_jar }

with test_tabs

test "the named cellars and the first deep one can be played through" {
  set_time_limit(120s)
  tab = open_tab("/")
  for depth in 1..=13 {
    expect tab.is_visible("Cellar {depth}") and tab.is_visible("Crumbs in order") == (depth >= 7)
    lay(tab, cellar_at(depth).answer)
    walk_to_the_end(tab)
    expect headline(tab) == "Home, with every crumb!"
    tab.click("Next cellar")
  }

  tab.click("Cellars")
  expect tab.count(css("a.solved")) == 13 and tab.count(css("dialog a")) == 14
}

test "leaving in the middle of a winning walk solves neither cellar, and Back returns" {
  tab = open_tab("/")
  lay(tab, [wall_to_jar])
  tab.click("Let her walk")
  tab.click("Cellars")
  tab.click("4. The lodger")
  wait(20s)
  expect tab.texts(css("h2")) == ["The lodger"]
  choose(tab, point(10, 12))
  tab.back()
  expect tab.is_visible("Cellar 1")
    and tab.count(css(".twig")) == 1
    and tab.count(css(".draft")) == 0
  tab.click("Cellars")
  expect tab.count(css("a.solved")) == 0
}

test "an address that names no cellar opens the first" {
  tab = open_tab("/?cellar={each("0", "101", "-3", "attic", "")}")
  expect tab.is_visible("Cellar 1") and tab.address() == "/?cellar=1"
}

test "there's no cellar after the last" {
  tab = open_tab("/?cellar=100")
  lay(tab, cellar_at(100).answer)
  walk_to_the_end(tab)
  expect headline(tab) == "Home, with every crumb!" and not tab.is_visible("Next cellar")
}

test "someone who has solved every cellar can still choose any of them" {
  set_time_limit(120s)
  tab = open_tab("/")
  store_save(tab, :unsent, List.filled_by(100, i => Visit { depth: i + 1, is_solved: true }))
  tab.visit("/")
  tab.click("Cellars")
  expect tab.count(css("a.solved")) == 100
}

test "a cellar that was reached by its address stays in the list once it has twigs or a win" {
  tab = open_tab("/?cellar=15")
  lay(tab, cellar_at(15).answer)
  is_won = each(false, true)
  if is_won { walk_to_the_end(tab) }
  tab.visit("/?cellar=1")
  tab.click("Cellars")
  expect tab.count(css("dialog a")) == if is_won { 16 } else { 15 }
}

// The generator uses sines and square roots, and the page works those out in JavaScript.
test "the page digs the published cellars, as their maps show" {
  set_time_limit(120s)
  tab = open_tab("/?cellar=100")
  tab.click("Cellars")
  for depth in 1..=100 {
    room = published_cellar(depth)
    map = "dialog a:nth-of-type({depth}) .map"
    walls = room.walls().map(it => "M{it.from.x},{it.from.y} {it.to.x},{it.to.y}")
    expect tab.attribute(css("{map} path"), "d") == walls.join("")
    for i, place in room.crumbs + room.webs {
      dot = css("{map} circle:nth-of-type({i + 1})")
      [x, y] = ["cx", "cy"].filter_map(name => (try tab.attribute(dot, name)).to_float())
        else panic("a dot has no place")
      expect Vector { x, y }.distance(beside(place)) < 0.01
    }
  }
}
