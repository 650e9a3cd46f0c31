part of advice

// How many of their first few items two sets differ in.
spec fn unlike(a: [Bool], b: [Bool], few: Int) -> Int {
  require 0 <= few <= a.size and a.size == b.size

  if few == 0 { 0 } else { unlike(a, b, few - 1) + Int(a[few - 1] != b[few - 1]) }
}

spec fn brings_nearer(move: Move, goal: Board) -> Bool {
  match move {
    :lay(twig) => goal.has_twig(twig)
    :pick_up(twig) => not goal.has_twig(twig)
  }
}

proof fn no_more_walls(some_walls: [Side], others: [Side]) {
  require some_walls.all_distinct(wall => wall)
    and every wall in some_walls { not some_walls.has(wall.flipped()) }
  require every wall in some_walls { others.has(wall) or others.has(wall.flipped()) }
  claim some_walls.size <= others.size

  pigeonhole(some_walls, wall => if others.has(wall) { wall } else { wall.flipped() }, others)
}

// Any list of a board's extra twigs is as long as any other.
proof fn counting_extras(twigs: [Side], played: Board, other: Board) {
  require twigs.all_distinct(twig => twig) and every twig in twigs { not twigs.has(twig.flipped()) }
  require every twig: Side {
    (twigs.has(twig) or twigs.has(twig.flipped()))
      == (played.has_twig(twig) and not other.has_twig(twig))
  }

  claim twigs.size == extras(played, other)

  board.no_twig_is_there_twice(played)
  extra = played.twigs.filter(twig => not other.has_twig(twig))
  no_more_walls(twigs, extra)
  no_more_walls(extra, twigs)
}

proof fn the_maze_has_the_extras(puzzle: Maze, played: Board, other: Board) {
  require played.cellar == puzzle.room
  claim lists_the_extras(
    puzzle.twigs.filter(twig => played.has_twig(twig) and not other.has_twig(twig)),
    played,
    other,
  )

  maze.it_has_every_board(puzzle, played)
  prove every twig in puzzle.twigs { twig == twig.as_wall() and twig.from != twig.to }
  prove every twig in puzzle.twigs { not puzzle.twigs.has(twig.flipped()) }
  counting_extras(
    puzzle.twigs.filter(twig => played.has_twig(twig) and not other.has_twig(twig)),
    played,
    other,
  )
}

proof fn unlike_twigs(twigs: [Side], a: [Bool], b: [Bool], played: Board, other: Board, few: Int) {
  require 0 <= few <= twigs.size and a.size == twigs.size and b.size == twigs.size
  require every i in 0..twigs.size {
    a[i] == played.has_twig(twigs[i]) and b[i] == other.has_twig(twigs[i])
  }

  claim unlike(a, b, few)
    == twigs[..few].filter(twig => played.has_twig(twig) and not other.has_twig(twig)).size
      + twigs[..few].filter(twig => other.has_twig(twig) and not played.has_twig(twig)).size

  if few > 0 { unlike_twigs(twigs, a, b, played, other, few - 1) }
}

proof fn differences_are_moves(puzzle: Maze, a: [Bool], b: [Bool], played: Board, other: Board) {
  require puzzle.describes(a, played) and puzzle.describes(b, other)
  claim unlike(a, b, a.size) == moves_between(played, other)

  unlike_twigs(puzzle.twigs, a, b, played, other, a.size)
  the_maze_has_the_extras(puzzle, played, other)
  the_maze_has_the_extras(puzzle, other, played)
}

proof fn one_more_twig(played: Board, twig: Side, fuller: Board, goal: Board) {
  require has_one_more(fuller, twig, played)
  claim moves_between(fuller, goal)
    == moves_between(played, goal) + if goal.has_twig(twig) { -1 } else { 1 }

  board.no_twig_is_there_twice(played)
  board.no_twig_is_there_twice(goal)
  prove fuller.has_twig(twig) and twig.from != twig.to
  extra = played.twigs.filter(other => not goal.has_twig(other))
  wanted = goal.twigs.filter(other => not fuller.has_twig(other))
  if goal.has_twig(twig) {
    counting_extras(extra, fuller, goal)
    counting_extras(wanted + [twig], goal, played)
  } else {
    counting_extras(extra + [twig], fuller, goal)
    counting_extras(wanted, goal, played)
  }
}

proof fn part_of_a_board(played: Board, twig: Side, goal: Board) {
  require goal.cellar == played.cellar and every other in played.twigs { goal.has_twig(other) }
  require goal.has_twig(twig) and not played.has_twig(twig)
  claim played.allows(twig)

  board.laid_either_way(goal, twig, twig)

  board.no_twig_is_there_twice(played)
  no_more_walls(played.twigs + [twig], goal.twigs)
}

proof fn it_is_sound(given: Advice, played: Board, goal: Board, puzzle: Maze) {
  require played.cellar == puzzle.room and goal.cellar == puzzle.room and wins(goal)
  require given.to_pick_up
    == puzzle.twigs.filter(twig => played.has_twig(twig) and not goal.has_twig(twig))
  require given.to_lay
    == puzzle.twigs.filter(twig => goal.has_twig(twig) and not played.has_twig(twig))
  claim given.leads(played, goal) and moves_between(played, played) == 0
  claim if given.moves() == 0 { wins(played) }
  claim if given.to_pick_up.is_empty() and given.to_lay.first() is some(twig) {
    played.allows(twig)
  }

  the_maze_has_the_extras(puzzle, played, goal)
  the_maze_has_the_extras(puzzle, goal, played)
  if not given.to_pick_up.is_empty() { return }
  if given.to_lay.first() is some(twig) {
    part_of_a_board(played, twig, goal)
  } else {
    walls.same_walls_give_the_same_circuit(played.walls, goal.walls, played.route(), goal.route())
  }
}

proof fn a_set_describes_its_board(puzzle: Maze, set: [Bool], played: Board) {
  require played.cellar == puzzle.room and set.size == puzzle.twigs.size
  require played.twigs == maze.chosen(puzzle.twigs, set, set.size)
  claim puzzle.describes(set, played)

  prove every twig in puzzle.twigs { twig == twig.as_wall() and twig.from != twig.to }
  prove every twig in puzzle.twigs { not puzzle.twigs.has(twig.flipped()) }
  prove every i in 0..set.size { set[i] == played.twigs.has(puzzle.twigs[i]) }
}
