// The way from the twigs on the floor to a nearest answer.
import ./answers { wins }
import ./board { Board, Move }
import ./geometry { Side }
import ./maze { Maze }
import ./walls

part proofs/advice

pub data Advice { to_pick_up: List<Side>, to_lay: List<Side> }

pub fn Advice.on(played: Board) -> Advice {
  // It leads to an answer, and no answer is nearer.
  claim any goal: Board { result.leads(played, goal) and wins(goal) }
  claim every other: Board {
    if other.cellar == played.cellar and wins(other) {
      result.moves() <= moves_between(played, other)
    }
  }

  // Twigs that win are left alone, and any others get a move that can be made.
  claim match result.first_move() {
    none => wins(played)
    some(:pick_up(twig)) => not wins(played) and played.has_twig(twig)
    some(:lay(twig)) => not wins(played) and played.allows(twig)
  }

  puzzle = Maze(played.cellar)
  goal = nearest_answer(puzzle, puzzle.twigs.map(twig => played.has_twig(twig)))
  given = Advice {
    to_pick_up: puzzle.twigs.filter(twig => played.has_twig(twig) and not goal.has_twig(twig)),
    to_lay: puzzle.twigs.filter(twig => goal.has_twig(twig) and not played.has_twig(twig)),
  }

  proof it_is_sound(given, played, goal, puzzle)
  given
}

pub spec fn Advice.moves(self) -> Int { @to_pick_up.size + @to_lay.size }

pub spec fn Advice.leads(self, played: Board, goal: Board) -> Bool {
  goal.cellar == played.cellar
    and lists_the_extras(@to_pick_up, played, goal)
    and lists_the_extras(@to_lay, goal, played)
}

spec fn lists_the_extras(twigs: [Side], played: Board, other: Board) -> Bool {
  twigs.size == extras(played, other) and every twig: Side {
    twigs.has(twig)
      == (twig == twig.as_wall() and played.has_twig(twig) and not other.has_twig(twig))
  }
}

pub spec fn moves_between(a: Board, b: Board) -> Int { extras(a, b) + extras(b, a) }

// How many twigs the first board has that the other lacks.
spec fn extras(played: Board, other: Board) -> Int {
  played.twigs.filter(twig => not other.has_twig(twig)).size
}

// Of two answers that are as near, this takes the one with the first twig that they differ in.
fn nearest_answer(puzzle: Maze, floor: [Bool]) -> Board {
  proved require floor.size == puzzle.twigs.size
  claim result.cellar == puzzle.room and wins(result)
  claim every played: Board {
    every other: Board {
      if puzzle.describes(floor, played) and other.cellar == puzzle.room and wins(other) {
        moves_between(played, result) <= moves_between(played, other)
      }
    }
  }

  found = answers.all(puzzle)
  nearest = found.max_by(answer => (-differences(floor, answer), answer[..]))
    else panic("a cellar has to have an answer")
  goal = Board.with_twigs(copy puzzle.room, puzzle.twigs_in(nearest))

  proof a_set_describes_its_board(puzzle, nearest, goal)
  prove every set in found {
    every played: Board {
      every other: Board {
        if puzzle.describes(floor, played) and puzzle.describes(set, other) {
          moves_between(played, other) == unlike(floor, set, floor.size)
        }
      }
    }
  } by {
    differences_are_moves(puzzle, floor, set, played, other)
  }

  goal
}

fn differences(a: [Bool], b: [Bool]) -> Int {
  require a.size == b.size
  claim result == unlike(a, b, a.size)

  var count = 0
  for i in 0..a.size {
    if a[i] != b[i] { count += 1 }
  }

  count
}

// Twigs are picked up first, so that none is in the way of one that's to be laid.
pub fn Advice.first_move(self) -> Move? {
  if @to_pick_up.first() is some(twig) { return :pick_up(twig) }
  :lay(try @to_lay.first())
}

// The advised move leaves one fewer to make, and no move does better. There are none to make just
// when the twigs win, so following the advice wins in the fewest moves possible.
pub proof fn no_move_is_better(before: Board, move: Move, after: Board) {
  require is_made(move, before, after)
  claim if Advice.on(before) returns given and Advice.on(after) returns next {
    next.moves() >= given.moves() - 1
      and (given.first_move() != move or next.moves() == given.moves() - 1)
  }

  prove every goal: Board {
    moves_between(after, goal) - moves_between(before, goal)
      == if brings_nearer(move, goal) { -1 } else { 1 }
  } by {
    match move {
      :lay(twig) => one_more_twig(before, twig, after, goal)
      :pick_up(twig) => one_more_twig(after, twig, before, goal)
    }
  }
}

spec fn is_made(move: Move, before: Board, after: Board) -> Bool {
  match move {
    :lay(twig) => has_one_more(after, twig, before)
    :pick_up(twig) => has_one_more(before, twig, after)
  }
}

spec fn has_one_more(fuller: Board, twig: Side, played: Board) -> Bool {
  fuller.cellar == played.cellar and not played.has_twig(twig) and every other: Side {
    fuller.has_twig(other) == (played.has_twig(other) or other.is_same_wall(twig))
  }
}

// The same twigs get the same advice, in whatever order and from whichever end they were laid.
pub proof fn order_and_direction_are_ignored(a: Board, b: Board) {
  require a.cellar == b.cellar and every twig: Side { a.has_twig(twig) == b.has_twig(twig) }
  claim if Advice.on(a) returns for_a and Advice.on(b) returns for_b { for_a == for_b }

  if Maze(a.cellar) returns puzzle {
    floor = puzzle.twigs.map(twig => a.has_twig(twig))
    prove floor == puzzle.twigs.map(twig => b.has_twig(twig))
    if nearest_answer(puzzle, floor) returns goal {
      filter_same(
        puzzle.twigs,
        twig => a.has_twig(twig) and not goal.has_twig(twig),
        twig => b.has_twig(twig) and not goal.has_twig(twig),
      )
      filter_same(
        puzzle.twigs,
        twig => goal.has_twig(twig) and not a.has_twig(twig),
        twig => goal.has_twig(twig) and not b.has_twig(twig),
      )
    }
  }
}
