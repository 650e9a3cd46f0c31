// Saves for the page tests. They're written out here, and not by the page's own types, so that a
// change to the format would fail a test.
import test_tabs { BrowserTab, TabStorageArea }
import ./rules/geometry { Point, Side }

// Word for word as the earlier page wrote it, after a win in cellar 1 and one twig in cellar 2.
pub const earlier_save = `{"visits":[`
  + `{"depth":1,"twigs":[{"from":{"x":118,"y":22},"to":{"x":114,"y":52}}],"is_solved":true},`
  + `{"depth":2,"twigs":[{"from":{"x":34,"y":26},"to":{"x":45,"y":0}}],"is_solved":false}]}`

pub data Visit { depth: Int, twigs: List<Side> = [], is_solved: Bool = false }

// Saves as another tab would. This page saves in :unsent, and the earlier one in :local. A tab
// that's frozen isn't told.
pub fn store_save(tab: BrowserTab, area: TabStorageArea, visits: [Visit], is_heard: Bool = true) {
  save = object([field("visits", list(visits.map(visit_text)))])
  tab.store(area, "one-feeler", save, is_heard: is_heard)
}

// A field that has its default is left out, which the page has to be able to read too.
fn visit_text(visit: Visit) -> Text {
  var fields: List<Text> = [field("depth", "{visit.depth}")]
  if not visit.twigs.is_empty() {
    fields.push(field("twigs", list(visit.twigs.map(twig_text))))
  }

  if visit.is_solved { fields.push(field("is_solved", "true")) }
  object(fields)
}

fn twig_text(twig: Side) -> Text {
  object([field("from", peg_text(twig.from)), field("to", peg_text(twig.to))])
}

fn peg_text(peg: Point) -> Text { object([field("x", "{peg.x}"), field("y", "{peg.y}")]) }

fn object(fields: [Text]) -> Text { `{` + fields.join(",") + `}` }
fn field(name: Str, value: Str) -> Text { "\"{name}\":{value}" }
fn list(items: [Text]) -> Text { "[{items.join(",")}]" }
