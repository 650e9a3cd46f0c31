// What every cellar has to be like, whether it's named or generated.
import ../rules/cellar { Cellar }
import ../rules/outing { Outing }
import ../rules/samples { board_with }
import ../rules/vector { beside }

pub fn expect_fair(room: Cellar) {
  solved = board_with(room, room.answer)
  expect Outing.on(solved).ending == :fed
  expect Outing.on(board_with(room, [])).ending != :fed
  for twig in room.answer {
    expect Outing.on(board_with(room, room.answer.filter(other => other != twig))).ending != :fed
  }

  places = room.crumbs + room.webs + [room.home]
  expect Set.of(places).size == places.size
  for place in places {
    expect solved.walls.sides.has(place) and room.is_open_floor(beside(place))
  }

  for wall in solved.walls.sides {
    expect not solved.walls.sides.any(other => other.crosses(wall))
  }
}
