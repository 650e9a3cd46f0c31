// The brief's rule that each twig merges two circuits or splits one. It's all proof, with no code.
import ./board { Board }
import ./cellar
import ./geometry { Side }
import ./walls { Walls }

// `after` is `before` with one more twig, so this also says what picking that twig up does.
pub proof fn a_twig_merges_or_splits(
  before: Board,
  after: Board,
  twig: Side,
  near: [Side],
  far: [Side],
) {
  require after.cellar == before.cellar and not before.has_twig(twig)
  require every other: Side {
    after.has_twig(other) == (before.has_twig(other) or other.is_same_wall(twig))
  }

  // These are the circuits along the twig's two sides.
  require after.walls.is_circuit(near) and near[0] == twig
  require after.walls.is_circuit(far) and far[0] == twig.flipped()

  // She goes out along the twig, right round one old circuit, back, and right round another.
  claim if after.effect_of(twig) == :merges {
    near.find(twig.flipped()) is some(back)
      and back > 0
      and before.walls.is_circuit(near[1..back])
      and before.walls.is_circuit(near[back + 1..])
  }

  // The circuits on the twig's two sides are separate, and are the two halves of one old circuit.
  claim if after.effect_of(twig) == :splits {
    before.walls.is_circuit(near[1..] + far[1..]) and every side in near { not far.has(side) }
  }

  // No other circuit comes, goes or changes.
  claim every path: List<Side> {
    if every side in path { not near.has(side) and not far.has(side) } {
      before.walls.is_circuit(path) == after.walls.is_circuit(path)
    }
  }

  twigs_are_bridges(before, after, twig)
  if after.walls.circuit(twig) returns traced {
    walls.same_walls_give_the_same_circuit(after.walls, after.walls, near, traced)
  }

  if near.find(twig.flipped()) is some(back) {
    merged(before.walls, after.walls, twig, near, back)
  } else {
    split(before.walls, after.walls, twig, near, far)
  }

  others_are_untouched(before.walls, after.walls, twig, near, far)
}

// A new wall, both of whose ends are on old ones.
spec fn is_bridge(before: Walls, after: Walls, wall: Side) -> Bool {
  wall.from != wall.to
    and not before.sides.has(wall)
    and (every side: Side {
      after.sides.has(side) == (before.sides.has(side) or side.is_same_wall(wall))
    })
    and (any side in before.sides { side.from == wall.from })
    and any side in before.sides { side.from == wall.to }
}

proof fn twigs_are_bridges(before: Board, after: Board, twig: Side) {
  require after.cellar == before.cellar and not before.has_twig(twig)
  require every other: Side {
    after.has_twig(other) == (before.has_twig(other) or other.is_same_wall(twig))
  }

  claim is_bridge(before.walls, after.walls, twig)

  prove after.has_twig(twig)

  cellar.pegs_are_the_ends_of_walls(before.cellar, twig.from)
  cellar.pegs_are_the_ends_of_walls(before.cellar, twig.to)
}

// A side that now leads onto the bridge used to lead to where she steps off it on her way back.
proof fn only_the_ends_change(before: Walls, after: Walls, wall: Side) {
  require is_bridge(before, after, wall)
  claim before.sides.has(after.next(wall)) and before.sides.has(after.next(wall.flipped()))
  claim every side in before.sides {
    before.next(side)
      == if after.next(side).is_same_wall(wall) {
        after.next(after.next(side).flipped())
      } else {
        after.next(side)
      }
  }
}

proof fn merged(before: Walls, after: Walls, wall: Side, near: [Side], back: Int) {
  require is_bridge(before, after, wall) and after.is_circuit(near) and near[0] == wall
  require 0 <= back < near.size and near[back] == wall.flipped()
  claim back > 0 and before.is_circuit(near[1..back]) and before.is_circuit(near[back + 1..])

  only_the_ends_change(before, after, wall)
  prove 1 < back < near.size - 1
  prove every i in 1..near.size { i == back or before.sides.has(near[i]) }
}

proof fn split(before: Walls, after: Walls, wall: Side, near: [Side], far: [Side]) {
  require is_bridge(before, after, wall) and after.is_circuit(near) and near[0] == wall
  require after.is_circuit(far) and far[0] == wall.flipped() and not near.has(wall.flipped())
  claim every side in near { not far.has(side) }
  claim before.is_circuit(near[1..] + far[1..])

  only_the_ends_change(before, after, wall)
  prove every side in near { not far.has(side) } by {
    walls.circuits_that_meet_are_one(after, far, near, side)
  }

  prove near.size > 1 and far.size > 1
  prove every i in 1..near.size { before.sides.has(near[i]) }
  prove every i in 1..far.size { before.sides.has(far[i]) }
  prove every i in 2..near.size { near[i] == before.next(near[i - 1]) }
  prove every i in 2..far.size { far[i] == before.next(far[i - 1]) }
  prove before.next(near[near.size - 1]) == far[1] and before.next(far[far.size - 1]) == near[1]
}

proof fn others_are_untouched(before: Walls, after: Walls, wall: Side, near: [Side], far: [Side]) {
  require is_bridge(before, after, wall) and after.is_circuit(near) and near[0] == wall
  require after.is_circuit(far) and far[0] == wall.flipped()
  claim every path: List<Side> {
    if every side in path { not near.has(side) and not far.has(side) } {
      before.is_circuit(path) == after.is_circuit(path)
    }
  }

  only_the_ends_change(before, after, wall)
  prove every side in before.sides {
    near.has(side) or far.has(side) or before.next(side) == after.next(side)
  } by {
    // Only the last side of each circuit leads onto the new wall.
    walls.routes_never_converge(after, side, near[near.size - 1])
    walls.routes_never_converge(after, side, far[far.size - 1])  // That's from its other end.
  }
}
