// What the claims in board.stet mean, and then those that compare one call with another. The spec
// functions say again what the code does, its 34 included, so that one slip can't change both.
part of board

// The rules for twigs, stated with no mention of the order that they're laid in.
pub spec fn is_layout(room: Cellar, twigs: [Side]) -> Bool {
  twigs.size <= room.twig_count()
    and twigs.all_distinct(twig => twig)
    and (every twig in twigs { suits(room, twig) })
    and every a in twigs {
      every b in twigs { a == b or are_clear(a, b) }
    }
}

pub spec fn suits(room: Cellar, twig: Side) -> Bool {
  room.has_peg(twig.from)
    and room.has_peg(twig.to)
    and twig.from != twig.to
    and twig.length_squared() <= 34 * 34
    and room.is_open_floor(middle(twig.as_wall()))
    and every side: Side {
      if room.has_side(side) { are_clear(twig, side) }
    }
}

pub spec fn are_clear(a: Side, b: Side) -> Bool {
  not a.crosses(b)
    and leaves_room(a, b)
    and leaves_room(a, b.flipped())
    and leaves_room(b, a)
    and leaves_room(b, a.flipped())
}

spec fn leaves_room(wall: Side, side: Side) -> Bool {
  not overlap(wall, side) and not overlap(wall.flipped(), side) and not crowds(wall, side)
}

pub spec fn Board.allows(self, twig: Side) -> Bool {
  @twigs.size < @cellar.twig_count()
    and suits(@cellar, twig)
    and every other in @twigs { are_clear(twig, other) }
}

// Whether a twig could be laid with one that's on the floor out of the way.
spec fn Board.allows_instead(self, twig: Side, gone: Side) -> Bool {
  suits(@cellar, twig)
    and every other in @twigs { other.is_same_wall(gone) or are_clear(twig, other) }
}

// A board's twigs can be laid again in any order, and each from either end. All are accepted, and
// her route is the same.
pub proof fn order_and_direction_are_ignored(played: Board, twigs: [Side]) {
  require is_permutation(
    twigs.map(twig => twig.as_wall()),
    played.twigs.map(twig => twig.as_wall()),
  )
  claim if Board.with_twigs(played.cellar, twigs) returns again {
    again.twigs == twigs and again.route() == played.route()
  }

  rearranged_layout(played.cellar, played.twigs, twigs)
  if Board.with_twigs(played.cellar, twigs) returns again {
    walls.same_walls_give_the_same_circuit(again.walls, played.walls, again.route(), played.route())
  }
}

// Moving an end gives the same board, or the same refusal, as picking the twig up and laying anew.
pub proof fn moving_is_picking_up_and_laying(played: Board, twig: Side, to: Point) {
  require played.has_twig(twig)
  claim if by_moving(played, twig, to) returns moved and by_hand(played, twig, to) returns laid {
    moved.1 == laid.1 and (moved.1 is not none or identical(moved.0, laid.0))
  }
}

spec fn by_moving(played: Board, twig: Side, to: Point) -> (Board, Refusal?) {
  require played.has_twig(twig)

  var after = played
  refusal = after.move_end(twig, to)
  (after, refusal)
}

spec fn by_hand(played: Board, twig: Side, to: Point) -> (Board, Refusal?) {
  var after = played
  after.pick_up(twig)
  refusal = after.lay(Side { from: twig.from, to })
  (after, refusal)
}
