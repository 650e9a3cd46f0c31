part of walls

// At the end of `arriving`, her feeler meets none of these walls before it's pointing along
// `ahead`.
pub spec fn Walls.sweeps_to(self, arriving: Side, ahead: Side) -> Bool {
  ahead.from == arriving.to and every side in @sides {
    side.from != arriving.to or sweep(arriving, ahead) <= sweep(arriving, side)
  }
}

// Her way can be found by trying the sides of a fuller set of walls in turn, until one is there.
pub proof fn missing_walls_are_skipped(walls: Walls, fuller: Walls, arriving: Side, ahead: Side) {
  require every side in walls.sides { fuller.sides.has(side) }
  require walls.sides.has(arriving) and fuller.sides.has(ahead) and walls.sweeps_to(arriving, ahead)
  claim if walls.sides.has(ahead) {
    walls.next(arriving) == ahead
  } else {
    walls.sweeps_to(arriving, fuller.next(ahead.flipped()))
  }
}

pub proof fn circuits_that_meet_are_one(walls: Walls, a: [Side], b: [Side], shared: Side) {
  require walls.is_circuit(a) and walls.is_circuit(b)
  claim if a.has(shared) and b.has(shared) {
    every side in a { b.has(side) }
  }

  at = a.find(shared) else return
  if not b.has(shared) { return }
  prove every side in b { b.has(walls.next(side)) }
  prove every i in at..a.size { b.has(a[i]) }

  // The last side leads to the first, so the same goes for those before the shared one.
  prove every i in 0..a.size { b.has(a[i]) }
}

spec fn cross(a: Side, b: Side) -> Int { a.dx() * b.dy() - a.dy() * b.dx() }
spec fn dot(a: Side, b: Side) -> Int { a.dx() * b.dx() + a.dy() * b.dy() }

proof fn parallels_head_alike(a: Side, b: Side) {
  require a.from != a.to and b.from != b.to and cross(a, b) == 0
  claim (dot(a, b) > 0) == (geometry.heads_south(a) == geometry.heads_south(b))
}

proof fn flipping_is_half_a_turn(a: Side) {
  require a.from != a.to
  claim a.flipped().bearing()
    == a.bearing() + if geometry.heads_south(a) { full_turn / 2 } else { -full_turn / 2 }
}

// A direction is to the right of another if it's less than half a turn clockwise from it.
proof fn bearings_give_the_hand(a: Side, b: Side) {
  require a.from != a.to and b.from != b.to

  spec swing = b.bearing() - a.bearing()
  claim (cross(a, b) > 0) == (0 < swing < full_turn / 2 or swing < -full_turn / 2)
  claim (cross(a, b) < 0) == (-full_turn / 2 < swing < 0 or swing > full_turn / 2)
  claim if cross(a, b) == 0 { (dot(a, b) > 0) == (swing == 0) }

  flipping_is_half_a_turn(a)
  if cross(a, b) == 0 { parallels_head_alike(a, b) }
  alike = if geometry.heads_south(a) == geometry.heads_south(b) { b } else { b.flipped() }
  geometry.bearings_run_clockwise(a, alike)
  geometry.bearings_run_clockwise(alike, a)
}

proof fn sweeps_run_from_left_to_right(arriving: Side, first: Side, second: Side) {
  require first.from == arriving.to and second.from == arriving.to
  require arriving.from != arriving.to and first.from != first.to and second.from != second.to
  require sweep(arriving, first) <= sweep(arriving, second)
  claim way(arriving, first) <= way(arriving, second)
  claim if way(arriving, first) == way(arriving, second) { first.lean(second.to) >= 0 }

  flipping_is_half_a_turn(arriving)
  bearings_give_the_hand(arriving, first)
  bearings_give_the_hand(arriving, second)
  bearings_give_the_hand(first, second)
  prove arriving.lean(second.to) == cross(arriving, second)
}

proof fn there_are_only_so_many(sides: [Side]) {
  require sides.all_distinct(side => side)
  claim sides.size <= 1 << 32

  pigeonhole_in_range(
    sides,
    it => ((it.from.x * 256 + it.from.y) * 256 + it.to.x) * 256 + it.to.y,
    0,
    1 << 32,
  )
}
