import random
import ../rules/geometry { point }
import ../rules/samples { board_with, east_twig, two_crates, west_twig }

fn sample() -> Board { board_with(two_crates(), [east_twig]) }
fn at(x: F64, y: F64) -> Vector { Vector { x, y } }

fn drag(edit player: Hand, from: Vector, to: Vector) -> Change? {
  player.press(1, from)
  player.move_to(to, sample())
  player.release(1, to, sample())
}

fn tap(edit player: Hand, spot: Vector) -> Change? { drag(edit player, spot, spot) }

test "a drag or two taps lay a twig between the nearest pegs" {
  var player = Hand()
  expect drag(edit player, at(42, 58), at(47, 43)) == :move(:lay(west_twig))
  expect tap(edit player, at(42, 58)) is none
  expect tap(edit player, at(47, 43)) == :move(:lay(west_twig))
  expect player.held is none
}

test "a peg is let go by tapping it again, tapping the floor or dropping on the floor" {
  var player = Hand()
  for spot in [at(40, 60), at(60, 10)] {
    expect tap(edit player, at(40, 60)) is none and player.held == point(40, 60)
    expect tap(edit player, spot) is none and player.held is none
  }

  expect drag(edit player, at(40, 60), at(60, 10)) is none and player.held is none
}

test "a drag starts from its own peg, even if another was held" {
  var player = Hand()
  _ = tap(edit player, at(0, 0))
  expect drag(edit player, at(40, 60), at(45, 40)) == :move(:lay(west_twig))
}

test "tapping a twig picks it up, but tapping its end holds that peg" {
  var player = Hand()
  expect tap(edit player, at(79, 50)) == :move(:pick_up(east_twig))
  expect tap(edit player, at(76, 42)) is none and player.held == point(75, 40)
}

test "a drag that comes back to its peg keeps hold, unless it carried an end away" {
  (is_full, goes_away) = (each(false, true), each(false, true))
  played = board_with(two_crates(), if is_full { [east_twig, west_twig] } else { [west_twig] })
  var player = Hand()
  player.press(1, at(45, 40))
  player.move_to(if goes_away { at(60, 40) } else { at(50, 40) }, played)
  player.move_to(at(45, 40), played)
  expect player.release(1, at(45, 40), played) is none
  expect (player.held is none) == (is_full and goes_away)
}

test "a second finger calls a drag off" {
  var player = Hand()
  player.press(1, at(40, 60))
  player.move_to(at(45, 40), sample())
  player.press(2, at(25, 40))
  expect player.release(1, at(45, 40), sample()) is none
  expect player.release(2, at(25, 40), sample()) is none and player.held is none
}

// A floor where a twig can be laid, and one where an end is lifted.
const floors: List<List<Side>> = [[east_twig], [east_twig, west_twig]]

fn holding(peg: Point, played: Board) -> Hand {
  var player = Hand()
  _ = player.choose(peg, played)
  player
}

test "whatever is held, a press that stays on another peg is a tap there, and keeps its aim" {
  played = board_with(two_crates(), each(floors))
  var rng = random.new(1)
  for held in played.cellar.pegs() {
    for peg in played.cellar.pegs().filter(it => it != held) {
      path = List.filled_by(4, _ => {
        Vector.of(peg).plus(Vector.at_angle(rng.float() * 6.3).times(rng.float() * 6.9))
      })

      var player = holding(held, played), tapper = holding(held, played)
      player.press(1, path[0])
      offered = player.aim(played)
      for spot in path {
        player.move_to(spot, played)
        expect player.aim(played) == offered
      }

      expect player.release(1, path[3], played) == tapper.choose(peg, played)
      expect player.held is none
    }
  }
}

test "a drag from where the line starts ends as a tap would, and any other starts afresh" {
  played = board_with(two_crates(), each(floors))
  pegs = played.cellar.pegs()
  for held in pegs {
    for from in pegs {
      for to in pegs.filter(it => it != from).map(it => Vector.of(it)) + [at(60, 10)] {
        var player = holding(held, played)
        var tapper = holding(if player.anchor(played) == from { held } else { from }, played)
        player.press(1, Vector.of(from))
        player.move_to(to, played)
        tapper.press(1, to)
        expect player.aim(played) == tapper.aim(played)
        expect player.release(1, to, played) == tapper.release(1, to, played)
        expect player.held is none
      }
    }
  }
}
