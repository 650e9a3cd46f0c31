import ./geometry { side }
import ./samples { two_crates }

test "a crate's corners run clockwise, so its walls face outward" {
  expect crate(35, 30).corners == points([(45, 40), (25, 40), (25, 20), (45, 20)])
  expect vector.beside(side(25, 20, 45, 20)) == Vector { x: 35.0, y: 17.0 }
}

test "a slat isn't closed, and shares its peg with the wall that it touches" {
  fence = slat([(40, 0), (60, 10), (60, 30)])
  expect fence.walls() == [side(40, 0, 60, 10), side(60, 10, 60, 30)]
  expect Cellar { ..two_crates(), things: [fence] }.pegs().size == 10
}

test "the open floor is inside the room and outside the crates" {
  room = two_crates()
  expect room.is_open_floor(Vector { x: 60.0, y: 30.0 })
  expect room.is_open_floor(Vector { x: 10.0, y: 20.0 })
  expect not room.is_open_floor(Vector { x: 35.0, y: 30.0 })
  expect not room.is_open_floor(Vector { x: 130.0, y: 30.0 })
}
