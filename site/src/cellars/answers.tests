// Tests of the search for answers, against a slow one that lays real twigs on a real board.
import ../rules/answers
import ../rules/board { Board }
import ../rules/cellar { Cellar, slat }
import ../rules/geometry { Side }
import ../rules/maze { Maze }
import ../rules/outing { Outing }
import ../rules/samples { possible_twigs, two_crates }
import ./stairs { cellar_at, deepest }

// Every board that can be made from this one, by laying some of these twigs.
pub fn layouts(played: Board, twigs: [Side]) -> List<Board> {
  var found: List<Board> = [played]
  for i, twig in twigs {
    var fuller = copy played
    if fuller.lay(twig) is none { found += layouts(fuller, twigs[i + 1..]) }
  }

  found
}

pub fn all_layouts(room: Cellar) -> List<Board> {
  layouts(Board(room), possible_twigs(Board(room)))
}

pub fn wins(played: Board) -> Bool { Outing.on(played).ending == :fed }

// Its answers have two, three or four twigs, and some have a twig where she never goes.
pub fn with_twigs_to_spare() -> Cellar {
  var room = two_crates()
  room.things += [slat([(10, 6), (22, 6)]), slat([(8, 50), (20, 52)])]
  room.answer += room.answer
  room
}

fn spelled(twigs: [Side]) -> Text {
  walls = twigs.map(twig => twig.as_wall())
  walls.map(it => "{it.from.x},{it.from.y}-{it.to.x},{it.to.y}").sorted().join(" ")
}

fn expect_the_same_answers(room: Cellar) {
  puzzle = Maze(room)
  expect answers.all(puzzle).map(answer => spelled(puzzle.twigs_in(answer))).sorted()
    == all_layouts(room).filter(wins).map(won => spelled(won.twigs)).sorted()
}

test "the search finds the same answers as trying every set of twigs" {
  set_time_limit(120s)
  expect_the_same_answers(cellar_at(each(1, 2, 3, 4, 5, 7, 8, 9, 30, 33)))
}

test "the search finds answers that leave a twig over, or have one that she never touches" {
  set_time_limit(120s)
  room = Cellar { ..with_twigs_to_spare(), is_ordered: each(false, true) }
  expect_the_same_answers(room)
  won = all_layouts(room).filter(wins)
  expect won.any(it => it.twigs_left() > 0)
  expect won.any(it => it.twigs.any(twig => not it.route().any(side => side.is_same_wall(twig))))
}

// So a hint that has twigs to pick up always has as many to lay.
test "each cellar has between 3 and 25,040 answers, which all need all of its twigs" {
  set_time_limit(120s)
  var counts = List<Int>()
  for depth in 1..=deepest {
    room = cellar_at(depth)
    found = answers.all(Maze(room))
    expect found.all(answer => answer.count(is_laid => is_laid) == room.twig_count())
    counts.push(found.size)
  }

  expect counts.min() == 3 and counts.max() == 25_040
}
