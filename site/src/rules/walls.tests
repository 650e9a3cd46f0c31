import ./geometry { side }

fn walls_of(lines: [Side]) -> Walls {
  var walls = Walls()
  for line in lines { walls.add(line) }
  walls
}

const eastward = side(0, 10, 10, 10)

test "at the end of a lone wall, she goes round to its other side" {
  expect walls_of([eastward]).circuit(eastward) == [eastward, side(10, 10, 0, 10)]
}

test "with the wall on her right, she takes the leftmost way at a junction" {
  (north, east, south) = (side(10, 10, 10, 0), side(10, 10, 20, 10), side(10, 10, 10, 20))
  expect walls_of([eastward, south, north, east]).next(eastward) == north
  expect walls_of([eastward, south, east]).next(eastward) == east
  expect walls_of([eastward, south]).next(eastward) == south
}

test "a closed shape has one circuit inside it and another outside" {
  walls = walls_of([eastward, side(10, 10, 5, 0), side(5, 0, 0, 10)])
  expect walls.circuits() == [
    [eastward, side(10, 10, 5, 0), side(5, 0, 0, 10)],
    [side(10, 10, 0, 10), side(0, 10, 5, 0), side(5, 0, 10, 10)],
  ]
}

test "a wall is refused if it has no length, or sets off along another" {
  walls = walls_of([eastward])
  expect not walls.can_add(side(3, 3, 3, 3))
  expect not walls.can_add(eastward.flipped())
  expect not walls.can_add(side(20, 10, 0, 10))
  expect walls.can_add(side(10, 10, 20, 10))
}
