// How she follows walls. This file knows nothing of crumbs, and a twig is a wall like any other.
import ./geometry { Side, full_turn }

part specs/walls, proofs/walls

pub type Walls { pub readonly sides: List<Side> }
  // Every wall has two sides, and some length.
  claim every side in @sides { @sides.has(side.flipped()) }
  claim every side in @sides { side.from != side.to }
  // No two walls leave a junction in the same direction, so she never has to break a tie.
  claim every a in @sides {
    every b in @sides { a == b or not overlap(a, b) }
  }

pub fn overlap(a: Side, b: Side) -> Bool { a.from == b.from and a.bearing() == b.bearing() }

pub fn Walls.new() -> Walls { Walls { sides: [] } }

// A new wall needs some length, and mustn't set off along another.
pub fn Walls.can_add(self, wall: Side) -> Bool {
  wall.from != wall.to
    and not @sides.any(side => overlap(side, wall) or overlap(side, wall.flipped()))
}

pub fn Walls.add(edit self, wall: Side) {
  proved require @can_add(wall)
  claim @sides == old @sides + [wall, wall.flipped()]

  @sides.push(wall)
  @sides.push(wall.flipped())
}

pub fn Walls.remove(edit self, wall: Side) {
  claim every side: Side {
    @sides.has(side) == (old @sides.has(side) and not side.is_same_wall(wall))
  }

  @sides.retain(side => not side.is_same_wall(wall))
}

// How far her feeler sweeps clockwise round a junction, from the wall that she came along to
// another. Going back along the far side of the same wall takes a full turn.
fn sweep(arriving: Side, leaving: Side) -> Int {
  turn = leaving.bearing() - arriving.flipped().bearing()
  if turn > 0 { turn } else { turn + full_turn }
}

// The side that she takes at the end of `arriving`, which is the next in turning order.
pub fn Walls.next(self, arriving: Side) -> Side {
  require @sides.has(arriving)
  claim @sides.has(result) and result.from == arriving.to
  claim every other in @sides {
    if other.from == arriving.to and other != result {
      sweep(arriving, result) < sweep(arriving, other)
    }
  }

  var first = arriving.flipped()
  for side in @sides {
    if side.from == arriving.to and sweep(arriving, side) < sweep(arriving, first) { first = side }
  }

  first
}

// The sides that she walks, in order, from `start` until she's back there.
pub fn Walls.circuit(self, start: Side) -> List<Side> {
  require @sides.has(start)
  claim terminates
  claim never panics
  claim @is_circuit(result) and result[0] == start

  // She never lets go. That follows from `is_circuit` only if `next` is right, so it's said too.
  claim every i in 1..result.size { result[i].from == result[i - 1].to }

  var walked: List<Side> = [start]
  loop {
    invariant every i in 1..walked.size { walked[i] == @next(walked[i - 1]) }
    decreases @sides.size - walked.size

    // The list never outgrows its room, so other proofs can rely on this call to return.
    proof there_are_only_so_many(walked)
    last = walked[walked.size - 1]
    ahead = @next(last)
    if ahead == start { return walked }
    prove every i in 1..walked.size { walked[i] != ahead } by {
      routes_never_converge(self, walked[i - 1], last)
    }

    walked.push(ahead)
    proof pigeonhole(walked, side => side, @sides)
  }
}

// Every circuit that these walls make, whether or not she can reach it.
pub fn Walls.circuits(self) -> List<List<Side>> {
  claim every circuit in result { @is_circuit(circuit) }

  // Each side is on exactly one of them.
  claim every side in @sides {
    any circuit in result { circuit.has(side) }
  }

  claim share_no_side(result)

  var found = List<List<Side>>(), seen = Set<Side>()
  for start in @sides {
    invariant every circuit in found { @is_circuit(circuit) }
    invariant every side: Side {
      seen.has(side) == any circuit in found { circuit.has(side) }
    }

    if seen.has(start) { continue }
    circuit = @circuit(start)
    prove every other in found {
      every side in circuit { not other.has(side) }
    } by {
      circuits_that_meet_are_one(self, circuit, other, side)
    }

    spec earlier = seen
    for i, side in circuit {
      invariant every other: Side {
        seen.has(other) == (earlier.has(other) or circuit[..i].has(other))
      }

      seen.add(side)
    }

    found.push(circuit)
  }

  found
}
