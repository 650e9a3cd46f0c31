// What the claims in walls.stet mean, and then those that compare one call with another.
part of walls

// Each side leads to the one after it, the last leads to the first, and none comes twice.
pub spec fn Walls.is_circuit(self, path: [Side]) -> Bool {
  path.size > 0
    and (every side in path { @sides.has(side) })
    and (every i in 1..path.size { path[i] == @next(path[i - 1]) })
    and @next(path[path.size - 1]) == path[0]
    and path.all_distinct(side => side)
}

spec fn share_no_side(paths: [List<Side>]) -> Bool {
  every j in 0..paths.size {
    every i in 0..j {
      every side in paths[j] { not paths[i].has(side) }
    }
  }
}

// She walks to the left of a wall, so she takes the leftmost way. Any other would lead her through
// a wall. This says so without bearings, so it would notice if they ran the wrong way.
pub proof fn she_takes_the_leftmost_way(walls: Walls, arriving: Side, other: Side) {
  require walls.sides.has(arriving) and walls.sides.has(other)
  require other.from == arriving.to

  spec taken = walls.next(arriving)

  // She goes left if she can, or else straight on, or else right, and back only at a dead end.
  claim way(arriving, taken) <= way(arriving, other)

  // Of two ways to the left, or two to the right, she takes the one that's further left.
  claim if way(arriving, taken) == way(arriving, other) { taken.lean(other.to) >= 0 }

  sweeps_run_from_left_to_right(arriving, taken, other)
}

spec fn way(arriving: Side, leaving: Side) -> Int {
  lean = arriving.lean(leaving.to)
  is_onward = arriving.dx() * leaving.dx() + arriving.dy() * leaving.dy() > 0
  if lean < 0 { 0 } else if lean > 0 { 2 } else if is_onward { 1 } else { 3 }
}

// Two sides never lead to the same one. This is why she can't be caught in a loop away from home.
pub proof fn routes_never_converge(walls: Walls, a: Side, b: Side) {
  require walls.sides.has(a) and walls.sides.has(b)
  claim if walls.next(a) == walls.next(b) { a == b }
}

// A circuit depends on which walls there are, and not on the order that they were added in.
pub proof fn same_walls_give_the_same_circuit(a: Walls, b: Walls, in_a: [Side], in_b: [Side]) {
  require every side: Side { a.sides.has(side) == b.sides.has(side) }
  require a.is_circuit(in_a) and b.is_circuit(in_b) and in_a[0] == in_b[0]
  claim in_a == in_b

  prove every side in a.sides { a.next(side) == b.next(side) }
  prove every i in 0..min(in_a.size, in_b.size) { in_a[i] == in_b[i] }
}
