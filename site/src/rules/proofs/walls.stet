part of walls

pub proof fn circuits_that_meet_are_one(walls: Walls, a: [Side], b: [Side], shared: Side) {
  require walls.is_circuit(a) and walls.is_circuit(b)
  claim if a.has(shared) and b.has(shared) {
    every side in a { b.has(side) }
  }

  at = a.find(shared) else return
  if not b.has(shared) { return }
  prove every side in b { b.has(walls.next(side)) } by { circuits_are_closed(walls, b, side) }
  prove every i in at..a.size { b.has(a[i]) }
  prove b.has(a[a.size - 1])
  prove every i in 0..a.size { b.has(a[i]) }
}

proof fn circuits_are_closed(walls: Walls, path: [Side], side: Side) {
  require walls.is_circuit(path) and path.has(side)
  claim path.has(walls.next(side))

  at = path.find(side) else return
  if at + 1 < path.size { prove path[at + 1] == walls.next(side) }
}
