part of answers

spec fn is_sound(draft: Draft, puzzle: Maze) -> Bool {
  size = puzzle.twigs.size
  draft.is_laid.size == size
    and draft.is_ruled_out.size == size
    and 0 <= draft.spare == puzzle.room.twig_count() - draft.is_laid.count(is_laid => is_laid)
    and (every i in 0..size { not (draft.is_laid[i] and draft.is_ruled_out[i]) })
    and every i in 0..size {
      every j in 0..size {
        if i != j and draft.is_laid[i] and draft.is_laid[j] {
          are_clear(puzzle.twigs[i], puzzle.twigs[j])
        }
      }
    }
}

spec fn can_lay(twig: Int, draft: Draft, puzzle: Maze) -> Bool {
  require is_sound(draft, puzzle)

  0 <= twig < puzzle.twigs.size
    and draft.spare > 0
    and not draft.is_laid[twig]
    and not draft.is_ruled_out[twig]
    and every i in 0..puzzle.twigs.size {
      if draft.is_laid[i] { are_clear(puzzle.twigs[twig], puzzle.twigs[i]) }
    }
}

// The board is one that the draft could still turn into.
spec fn agrees(played: Board, draft: Draft, puzzle: Maze) -> Bool {
  played.cellar == puzzle.room
    and draft.is_laid.size == puzzle.twigs.size
    and draft.is_ruled_out.size == puzzle.twigs.size
    and every i in 0..puzzle.twigs.size {
      if played.has_twig(puzzle.twigs[i]) {
        not draft.is_ruled_out[i]
      } else {
        not draft.is_laid[i]
      }
    }
}

// She walks this many sides with no web and no crumb out of turn, and eats this many crumbs.
spec fn starts_well(route: [Side], walked: Int, eaten: Int, room: Cellar) -> Bool {
  0 <= walked <= route.size
    and (every i in 0..walked { not room.webs.has(route[i]) })
    and route[..walked].filter(side => room.crumbs.has(side)).size == eaten
    and (not room.is_ordered
      or (eaten <= room.crumbs.size
        and route[..walked].filter(side => room.crumbs.has(side)) == room.crumbs[..eaten]))
}

// Having started well on this many sides, she has her feeler pointing along a way of the maze.
spec fn comes_after(walked: Int, way: Int, eaten: Int, played: Board, puzzle: Maze) -> Bool {
  route = played.route()
  starts_well(route, walked, eaten, puzzle.room)
    and 0 <= way < puzzle.ways.size
    and if way == puzzle.home {
      walked == 0
    } else {
      walked > 0
        and puzzle.walls.sides[way] != puzzle.room.home
        and played.walls.sweeps_to(route[walked - 1], puzzle.walls.sides[way])
    }
}

spec fn comes_to(way: Int, eaten: Int, played: Board, puzzle: Maze) -> Bool {
  opaque

  any walked in 0..=played.route().size { comes_after(walked, way, eaten, played, puzzle) }
}

spec fn all_come_to(place: Place, draft: Draft, puzzle: Maze) -> Bool {
  place.way < puzzle.ways.size and every played: Board {
    if agrees(played, draft, puzzle) { comes_to(place.way, place.eaten, played, puzzle) }
  }
}

// Her walk is over if this way is the one past her door, and otherwise she comes to it.
spec fn goes_on_to(way: Int, eaten: Int, played: Board, puzzle: Maze) -> Bool {
  if way == puzzle.home {
    wins(played) == (eaten == puzzle.room.crumbs.size)
  } else {
    comes_to(way, eaten, played, puzzle)
  }
}

// What comes of trying a way on a real board.
spec fn tries(at: Int, eaten: Int, played: Board, puzzle: Maze) -> Bool {
  require 0 <= at < puzzle.ways.size

  way = puzzle.ways[at]
  if way.twig is some(twig) and not played.has_twig(puzzle.twigs[twig]) {
    goes_on_to(way.instead, eaten, played, puzzle)
  } else if way.has_web
      or (puzzle.room.is_ordered and way.crumb is some(crumb) and crumb != eaten) {
    not wins(played)
  } else {
    goes_on_to(way.onward, eaten + Int(way.crumb is not none), played, puzzle)
  }
}

proof fn she_starts_at_home(puzzle: Maze) {
  claim every played: Board { comes_to(puzzle.home, 0, played, puzzle) }

  prove every played: Board { comes_to(puzzle.home, 0, played, puzzle) } by {
    prove comes_after(0, puzzle.home, 0, played, puzzle)
  }
}

proof fn one_more_side(route: [Side], walked: Int, eaten: Int, room: Cellar) {
  require room.crumbs.all_distinct(crumb => crumb)
  require starts_well(route, walked, eaten, room) and walked < route.size

  spec crumb = room.crumbs.find(route[walked])
  claim if room.webs.has(route[walked]) or (room.is_ordered and crumb is some(at) and at != eaten) {
    not is_winning(route, room)
  } else {
    starts_well(route, walked + 1, eaten + Int(crumb is not none), room)
  }
}

proof fn the_whole_route(route: [Side], eaten: Int, room: Cellar) {
  require route.all_distinct(side => side) and room.crumbs.all_distinct(crumb => crumb)
  require starts_well(route, route.size, eaten, room)
  claim is_winning(route, room) == (eaten == room.crumbs.size)

  collected = route.filter(side => room.crumbs.has(side))
  pigeonhole(collected, side => side, room.crumbs)
  if every crumb in room.crumbs { route.has(crumb) } {
    pigeonhole(room.crumbs, side => side, collected)
  }
}

// Her feeler sweeps on to a way, which may be the one past her door.
proof fn sweeping_on(walked: Int, way: Int, eaten: Int, played: Board, puzzle: Maze) {
  require played.cellar == puzzle.room and 0 <= way < puzzle.ways.size
  require walked > 0 and starts_well(played.route(), walked, eaten, puzzle.room)
  require played.walls.sweeps_to(played.route()[walked - 1], puzzle.walls.sides[way])
  require puzzle.walls.sides.find(puzzle.walls.sides[way]) == way
  claim goes_on_to(way, eaten, played, puzzle)

  route = played.route()
  if way == puzzle.home { the_whole_route(route, eaten, puzzle.room) }
}

proof fn trying_a_way(walked: Int, at: Int, eaten: Int, played: Board, puzzle: Maze) {
  require played.cellar == puzzle.room and comes_after(walked, at, eaten, played, puzzle)
  claim tries(at, eaten, played, puzzle)

  (route, way, side) = (played.route(), puzzle.ways[at], puzzle.walls.sides[at])
  maze.it_has_every_board(puzzle, played)
  prove maze.is_way_along(side, way, puzzle.room, puzzle.twigs, puzzle.walls)
  prove played.walls.sides.has(side)
    == not (way.twig is some(twig) and not played.has_twig(puzzle.twigs[twig]))
  if walked > 0 {
    walls.missing_walls_are_skipped(played.walls, puzzle.walls, route[walked - 1], side)
  }

  if not played.walls.sides.has(side) {
    sweeping_on(walked, way.instead, eaten, played, puzzle)
    return
  }

  prove walked < route.size and route[walked] == side
  one_more_side(route, walked, eaten, puzzle.room)
  if way.has_web or (puzzle.room.is_ordered and way.crumb is some(crumb) and crumb != eaten) {
    return
  }

  prove played.walls.sweeps_to(side, puzzle.walls.next(side))
  sweeping_on(walked + 1, way.onward, eaten + Int(way.crumb is not none), played, puzzle)
}

proof fn a_closed_twig_is_missing(twig: Int, played: Board, draft: Draft, puzzle: Maze) {
  require is_sound(draft, puzzle)
    and agrees(played, draft, puzzle)
    and 0 <= twig < puzzle.twigs.size
  require not can_lay(twig, draft, puzzle)
  claim played.has_twig(puzzle.twigs[twig]) == draft.is_laid[twig]

  if draft.is_laid[twig] or not played.has_twig(puzzle.twigs[twig]) { return }
  prove every i in 0..puzzle.twigs.size {
    if draft.is_laid[i] { are_clear(puzzle.twigs[twig], puzzle.twigs[i]) }
  } by {
    board.laid_either_way(played, puzzle.twigs[twig], puzzle.twigs[i])
  }

  // The board has this twig as well as the draft's, so the draft has one to spare.
  laid = chosen(puzzle.twigs, draft.is_laid, puzzle.twigs.size) + [puzzle.twigs[twig]]
  prove every other in laid { other == other.as_wall() and played.has_twig(other) }
  pigeonhole(
    laid,
    other => if played.twigs.has(other) { other } else { other.flipped() },
    played.twigs,
  )
}

proof fn closed_twigs_are_missing(puzzle: Maze, draft: Draft, twig: Int) {
  require is_sound(draft, puzzle)
    and 0 <= twig < puzzle.twigs.size
    and not can_lay(twig, draft, puzzle)
  claim every played: Board {
    if agrees(played, draft, puzzle) { played.has_twig(puzzle.twigs[twig]) == draft.is_laid[twig] }
  } by {
    a_closed_twig_is_missing(twig, played, draft, puzzle)
  }
}

proof fn all_try_a_way(puzzle: Maze, draft: Draft, at: Size, eaten: Size) {
  require is_sound(draft, puzzle) and all_come_to(Place { way: at, eaten }, draft, puzzle)
  claim puzzle.ways[at].onward < puzzle.ways.size and puzzle.ways[at].instead < puzzle.ways.size
  claim every played: Board {
    if agrees(played, draft, puzzle) { tries(at, eaten, played, puzzle) }
  }

  claim if puzzle.ways[at].twig is some(twig) {
    twig < puzzle.twigs.size
      and (can_lay(twig, draft, puzzle) or every played: Board {
        if agrees(played, draft, puzzle) {
          played.has_twig(puzzle.twigs[twig]) == draft.is_laid[twig]
        }
      })
  }

  prove every played: Board {
    every walked in 0..=played.route().size {
      if played.cellar == puzzle.room and comes_after(walked, at, eaten, played, puzzle) {
        tries(at, eaten, played, puzzle)
      }
    }
  } by {
    trying_a_way(walked, at, eaten, played, puzzle)
  }

  if puzzle.ways[at].twig is some(twig) and not can_lay(twig, draft, puzzle) {
    closed_twigs_are_missing(puzzle, draft, twig)
  }
}

proof fn nothing_is_left_to_decide(puzzle: Maze, draft: Draft) {
  require is_sound(draft, puzzle)
  require every twig in 0..puzzle.twigs.size { not can_lay(twig, draft, puzzle) }
  claim is_layout(puzzle.room, chosen(puzzle.twigs, draft.is_laid, draft.is_laid.size))
  claim every played: Board {
    agrees(played, draft, puzzle) == puzzle.describes(draft.is_laid, played)
  }

  prove every played: Board {
    every twig in 0..puzzle.twigs.size {
      if agrees(played, draft, puzzle) {
        played.has_twig(puzzle.twigs[twig]) == draft.is_laid[twig]
      }
    }
  } by {
    a_closed_twig_is_missing(twig, played, draft, puzzle)
  }
}
