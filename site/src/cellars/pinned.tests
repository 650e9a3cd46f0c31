// Twigs and wins are saved by a cellar's number, so each number has to go on meaning the same
// puzzle. pinned.txt has a row for each cellar, as it was first published. If a test here fails,
// players would lose their twigs, or keep a win for a puzzle that they never saw. So undo the
// change, or give the new cellars new numbers, before you think of editing a row.
import codec
import sha256
import ../rules/board { Board }
import ../rules/cellar { Cellar, outline }
import ../rules/geometry { Side, side }
import ../rules/samples { board_with, possible_twigs }
import ./stairs { cellar_at, deepest }

const published: Str = embed "pinned.txt"

// The first row has the headings.
fn row(depth: Int) -> List<Text> { published.lines()[depth].words().map(word => Text(word)) }

fn spelled(sides: [Side]) -> Text {
  sides.map(it => "{it.from.x},{it.from.y}-{it.to.x},{it.to.y}").join(" ")
}

fn fingerprint(lines: [Text]) -> Text { codec.hex(sha256.sha256(lines.join("\n"))[..4]) }

// The words are left out, since they can change without harm.
fn puzzle_print(room: Cellar) -> Text {
  parts = [outline(room.room), [room.home], room.crumbs, room.webs, room.answer].map(spelled)
  things = room.things.map(thing => "{thing.kind.name} {spelled(outline(thing.corners))}")
  fingerprint(parts + things + ["{room.is_ordered}"])
}

// No rule looks at more than two twigs at once, so the pairs settle which sets can be laid.
fn pairs_print(room: Cellar, twigs: [Side]) -> Text {
  var lines = List<Text>()
  for i, first in twigs {
    played = board_with(room, [first])
    lines.push(spelled([first] + twigs[i + 1..].filter(second => played.refusal(second) is none)))
  }

  fingerprint(lines)
}

pub fn published_cellar(depth: Int) -> Cellar {
  room = cellar_at(depth)
  expect row(depth)[..2] == ["{depth}", puzzle_print(room)]
  room
}

test "every cellar has a row, and no row has lost its cellar" {
  expect published.lines().size == 1 + deepest
}

test "each cellar is the one that was published, and takes the same twigs" {
  set_time_limit(120s)
  for depth in 1..=deepest {
    room = published_cellar(depth)
    twigs = possible_twigs(Board(room))
    expect (depth, row(depth)[2..]) == (depth, ["{twigs.size}", pairs_print(room, twigs)])
  }
}
