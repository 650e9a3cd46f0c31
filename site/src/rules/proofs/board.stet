part of board

pub proof fn clearance_ignores_direction(a: Side, b: Side) {
  claim are_clear(a, b) == are_clear(b, a)
  claim are_clear(a, b) == are_clear(a, b.flipped())
  claim are_clear(a, b) == are_clear(a.flipped(), b)

  prove a.flipped().as_wall() == a.as_wall() and b.flipped().as_wall() == b.as_wall()
}

proof fn clear_of_every_side(played: Board, twig: Side) {
  claim (every side in played.walls.sides { are_clear(twig, side) })
    == ((every side: Side {
      if played.cellar.has_side(side) { are_clear(twig, side) }
    }) and every other in played.twigs { are_clear(twig, other) })

  prove every side: Side { are_clear(twig, side) == are_clear(twig, side.flipped()) } by {
    clearance_ignores_direction(twig, side)
  }
}

proof fn suits_either_way(room: Cellar, twig: Side) {
  require suits(room, twig)
  claim suits(room, twig.flipped())

  prove twig.flipped().as_wall() == twig.as_wall()
  prove every side: Side { are_clear(twig, side) == are_clear(twig.flipped(), side) }
}

proof fn rearranged_layout(room: Cellar, laid: [Side], twigs: [Side]) {
  require is_layout(room, laid)
  require is_permutation(twigs.map(twig => twig.as_wall()), laid.map(twig => twig.as_wall()))
  claim is_layout(room, twigs)
  claim every twig in twigs { laid.has(twig) or laid.has(twig.flipped()) }
  claim every twig in laid { twigs.has(twig) or twigs.has(twig.flipped()) }

  prove every twig in laid { not laid.has(twig.flipped()) }

  rearranged_walls(laid, twigs)
  rearranged_walls(twigs, laid)
  prove every twig in laid { suits(room, twig.flipped()) } by { suits_either_way(room, twig) }
  prove every a in twigs {
    every b in twigs { a == b or are_clear(a, b) }
  } by {
    clearance_ignores_direction(a, b)
    clearance_ignores_direction(a.flipped(), b)
  }
}

spec fn has_no_wall_twice(twigs: [Side]) -> Bool {
  every j in 0..twigs.size {
    every i in 0..j { not twigs[i].is_same_wall(twigs[j]) }
  }
}

proof fn rearranged_walls(laid: [Side], twigs: [Side]) {
  require is_permutation(twigs.map(twig => twig.as_wall()), laid.map(twig => twig.as_wall()))
  claim every twig in twigs { laid.has(twig) or laid.has(twig.flipped()) }
  claim if has_no_wall_twice(laid) { has_no_wall_twice(twigs) }

  (these, those) = (twigs.map(twig => twig.as_wall()), laid.map(twig => twig.as_wall()))

  // Reordering a list can't make two of its walls the same.
  permutation_distinct(these, those, wall => wall)
}

// A board's twigs are sound, whichever end each is named from.
pub proof fn laid_either_way(played: Board, a: Side, b: Side) {
  require played.has_twig(a) and played.has_twig(b)
  claim suits(played.cellar, a) and (a.is_same_wall(b) or are_clear(a, b))

  if played.twigs.has(a.flipped()) { suits_either_way(played.cellar, a.flipped()) }
  clearance_ignores_direction(a, b)
  clearance_ignores_direction(a.flipped(), b)
}

pub proof fn no_twig_is_there_twice(played: Board) {
  claim played.twigs.all_distinct(twig => twig)
  claim every twig in played.twigs { not played.twigs.has(twig.flipped()) }
}

proof fn just_one_twig_goes(played: Board, twig: Side) {
  require played.has_twig(twig)
  claim played.twigs.filter(other => not other.is_same_wall(twig)).size == played.twigs.size - 1

  no_twig_is_there_twice(played)
}
