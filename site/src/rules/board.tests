import ./cellar { jar, points, slat }
import ./geometry { point, side }
import ./samples { board_with, east_crumb, east_twig, two_crates, west_crumb, west_twig }

test "a twig takes her out to an island, round it and back" {
  joined = board_with(two_crates(), [east_twig])
  expect joined.effect_of(east_twig) == :merges
  expect joined.route()[..8] == [
    side(40, 60, 80, 60), side(80, 60, 75, 40), side(75, 40, 75, 20), side(75, 20, 95, 20),
    side(95, 20, 95, 40), side(95, 40, 75, 40), side(75, 40, 80, 60), side(80, 60, 120, 60),
  ]
  expect joined.shut_away().is_empty()
}

test "a second twig to the same island shuts part of the room away" {
  second = side(40, 0, 45, 20)
  split = board_with(two_crates(), [west_twig, second])
  expect split.effect_of(second) == :splits
  expect not split.route().has(west_crumb)
  expect split.shut_away().map(part => part.has(west_crumb)) == [true]
}

test "the part of the room round her own island isn't shut away" {
  on_island = Cellar { ..two_crates(), home: east_crumb }
  split = board_with(on_island, [west_twig, side(40, 0, 45, 20)])
  expect split.shut_away().map(part => part.has(west_crumb)) == [true]
}

test "each bad twig is refused for its own reason" {
  empty = Board(two_crates())
  expect empty.refusal(side(40, 60, 50, 50)) == :not_on_pegs
  expect empty.refusal(side(40, 60, 40, 60)) == :not_on_pegs
  expect empty.refusal(side(40, 60, 75, 40)) == :too_long
  expect empty.refusal(side(45, 20, 75, 20)) is none
  expect empty.refusal(west_crumb.flipped()) == :along_wall
  expect empty.refusal(side(25, 20, 45, 40)) == :off_floor
  expect board_with(two_crates(), [west_twig]).refusal(west_twig.flipped()) == :along_wall
  expect board_with(two_crates(), [west_twig, east_twig]).refusal(side(45, 20, 75, 20))
    == :none_left
}

test "a twig can't cross a slat, touch its end, or leave too small a gap beside it" {
  for (tip, refusal) in [(19, Refusal.crosses_wall), (20, :too_tight), (25, :too_tight)] {
    var room = two_crates()
    room.things.push(slat([(55, tip), (55, 45)]))
    expect Board(room).refusal(side(45, 20, 75, 20)) == refusal
  }
}

const slanting = side(111, 84, 81, 68)

// Two slats have pegs for the slanting twig, and a third points at it.
fn with_tip_at(x: Int, y: Int) -> Board {
  slats = [slat([(81, 68), (60, 68)]), slat([(111, 84), (130, 84)]), slat([(x, y), (113, 59)])]
  room = points([(0, 0), (0, 100), (160, 100), (160, 0)])
  Board(Cellar { ..two_crates(), room, home: side(0, 0, 0, 100), things: slats })
}

// This tip is exactly 6 from the twig, and floats put it just under from one end.
test "a gap that's right on the limit is judged the same from either end of the twig" {
  empty = with_tip_at(105, 74)
  expect empty.refusal(slanting) == empty.refusal(slanting.flipped())
}

test "a twig has to pass 6 from a peg" {
  (x, y) = (each(103..=109), each(70..=76))

  // The twig is 34 long, so this is the gap in 34ths.
  gap = 16 * (x - 81) - 30 * (y - 68)
  if gap < 6 * 34 { expect with_tip_at(x, y).refusal(slanting) == :too_tight }
  if gap > 6 * 34 { expect with_tip_at(x, y).refusal(slanting) is none }
}

test "a twig spans a gap of exactly 34, and no more" {
  near = Board(Cellar { ..two_crates(), things: [slat([(56, 30), (63, 30)])] })
  expect near.refusal(side(40, 60, 56, 30)) is none
  expect near.refusal(side(80, 60, 63, 30)) == :too_long
}

test "picking a twig up restores her route, and a wall can't be picked up" {
  var played = board_with(two_crates(), [west_twig])
  played.pick_up(west_twig.flipped())
  played.pick_up(west_crumb)
  expect played == Board(two_crates())
}

test "an end is lifted only when no twigs are left, and only from a peg that has just one" {
  expect board_with(two_crates(), [west_twig]).lifted_at(west_twig.to) is none

  bridge = side(45, 40, 75, 40)
  full = board_with(two_crates(), [west_twig, bridge])
  expect full.lifted_at(point(75, 40)) == bridge
  expect full.lifted_at(point(40, 60)) == west_twig.flipped()
  expect full.lifted_at(point(45, 40)) is none and full.lifted_at(point(0, 0)) is none
}

test "moving an end is just like picking the twig up and laying the new one" {
  var played = board_with(two_crates(), [west_twig, east_twig])
  expect played.offered(west_twig.to) == [point(25, 40)]
  expect played.move_end(west_twig, point(25, 40)) is none
  expect played == board_with(two_crates(), [east_twig, side(40, 60, 25, 40)])
}

test "an end that's refused stays where it was" {
  before = board_with(two_crates(), [west_twig, east_twig])
  var played = copy before
  expect played.move_end(west_twig, point(75, 40)) == :too_long
  expect played.move_end(west_twig, west_twig.from) == :not_on_pegs
  expect played.move_end(west_twig.flipped(), point(25, 40)) == :along_wall
  expect played == before
}

test "every twig merges two circuits or splits one" (choices: [(u8, u8); 12]) {
  var room = Cellar { ..two_crates(), answer: List.filled(12, west_twig) }
  room.things = [
    jar(24, 22),
    jar(54, 38, tilt: 30),
    slat([(70, 14), (80, 30), (76, 46)]),
    jar(100, 36),
  ]
  pegs = room.pegs()
  var played = Board(room)
  for (start, end) in choices {
    from = pegs[Int(start) % pegs.size]
    targets = played.targets(from)
    if targets.is_empty() { continue }
    twig = Side { from, to: targets[Int(end) % targets.size] }
    before = played.walls.circuits().size
    expect played.lay(twig) is none
    change = if played.effect_of(twig) == :merges { -1 } else { 1 }
    expect played.walls.circuits().size == before + change
  }
}
