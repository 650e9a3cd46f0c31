// Tests of twigs that are laid at random in the real cellars.
import random { Rng }
import ../rules/board { Board }
import ../rules/geometry { Side }
import ../rules/outing { Outing }
import ../rules/samples { board_with, possible_twigs }
import ../rules/vector { beside }
import ./flooding { flood, is_filled, spot_of }
import ./stairs { Depth, cellar_at, deepest }

// Lays twigs until there are none left.
pub fn scatter(edit played: Board, edit rng: Rng) {
  var twigs = possible_twigs(played)
  rng.shuffle(edit twigs)
  for twig in twigs {
    _ = played.lay(if rng.chance(0.5) { twig.flipped() } else { twig })
  }
}

test "twigs give the same walk, in whatever order and direction they're laid" (
  depth: Depth,
  seed: u32,
) {
  var rng = random.new(seed), played = Board(cellar_at(depth))
  scatter(edit played, edit rng)
  played.pick_up(played.twigs[0])
  scatter(edit played, edit rng)

  var twigs = played.twigs.map(twig => if rng.chance(0.5) { twig.flipped() } else { twig })
  rng.shuffle(edit twigs)
  again = board_with(played.cellar, twigs)
  expect again.route() == played.route() and Outing.on(again) == Outing.on(played)
}

fn expect_true_shading(played: Board) {
  room = played.cellar
  walls = room.walls() + played.twigs
  (open, parts) = (flood(room.home, walls), played.shut_away())
  for part in parts { expect part.all(side => is_filled(part, beside(side))) }
  for cell in flood(room.home, room.walls()) {
    spot = spot_of(cell)
    is_shaded = parts.any(part => is_filled(part, spot))
    if open.has(cell) {
      expect not is_shaded
    } else {
      // The grid is too coarse for the water to get into the very tip of a sharp corner.
      expect is_shaded or walls.count(wall => spot.distance_to_wall(wall) < 2.0) >= 2
    }
  }
}

test "what's shaded is just the floor that she can't get to" (depth: Depth, seed: u32) {
  set_time_limit(120s)
  var rng = random.new(seed), played = Board(cellar_at(depth))
  scatter(edit played, edit rng)
  expect_true_shading(played)
}

test "the shading is true when her home is on an island" (seed: u32) {
  set_time_limit(120s)
  var rng = random.new(seed), played = Board(cellar_at(10))
  scatter(edit played, edit rng)
  expect_true_shading(played)
}

test "the shading is true for every cellar's answer" {
  set_time_limit(120s)
  for depth in 1..=deepest {
    room = cellar_at(depth)
    expect_true_shading(board_with(room, room.answer))
  }
}

// The part that's shut away would then have a hole in it, which `shut_away` can't describe.
test "no cellar lets a ring of islands cut her home off from the outer wall" {
  for depth in 1..=deepest {
    room = cellar_at(depth)
    if room.room.has(room.home.from) { continue }
    inland = possible_twigs(Board(room)).filter(twig => not room.room.any(peg => twig.ends_at(peg)))
    open = flood(room.home, room.walls() + inland)
    outer = Side { from: room.room[0], to: room.room[1] }
    expect open == flood(outer, room.walls() + inland)
  }
}
