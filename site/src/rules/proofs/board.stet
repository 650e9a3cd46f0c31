part of board

proof fn clearance_ignores_direction(a: Side, b: Side) {
  claim are_clear(a, b) == are_clear(b, a)
  claim are_clear(a, b) == are_clear(a, b.flipped())
  claim are_clear(a, b) == are_clear(a.flipped(), b)

  prove a.flipped().as_wall() == a.as_wall() and b.flipped().as_wall() == b.as_wall()
  prove a.flipped().lean(b.from) == -a.lean(b.from) and a.flipped().lean(b.to) == -a.lean(b.to)
  prove b.flipped().lean(a.from) == -b.lean(a.from) and b.flipped().lean(a.to) == -b.lean(a.to)
}

proof fn clear_of_every_side(played: Board, twig: Side) {
  claim (every side in played.walls.sides { are_clear(twig, side) })
    == ((every side: Side {
      if played.cellar.has_side(side) { are_clear(twig, side) }
    }) and every other in played.twigs { are_clear(twig, other) })

  prove every side: Side { are_clear(twig, side) == are_clear(twig, side.flipped()) } by {
    clearance_ignores_direction(twig, side)
  }
}
