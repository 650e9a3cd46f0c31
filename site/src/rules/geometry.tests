import math { tau }

fn angle(line: Side) -> F64 {
  turned = F64(line.dy()).atan2(F64(line.dx()))
  if turned < 0.0 { turned + tau } else { turned }
}

test "bearings put directions in the same order as their angles" (a: Side, b: Side) {
  if a.from == a.to or b.from == b.to { return }
  expect (a.bearing() < b.bearing()) == (angle(a) < angle(b) - 1e-9)
}

test "the two closest directions have different bearings" {
  expect side(0, 0, 254, 253).bearing() < side(0, 0, 255, 254).bearing()
}

test "walls cross only if each passes through the other" {
  wall = side(0, 10, 20, 10)
  expect wall.crosses(side(10, 0, 10, 20))
  expect not wall.crosses(side(10, 0, 10, 10))
  expect not wall.crosses(side(20, 10, 30, 30))
  expect not wall.crosses(side(30, 0, 30, 20))
  expect not wall.crosses(wall)
}
