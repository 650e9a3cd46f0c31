// Tests of twigs that are laid at random in the real cellars.
import random { Rng }
import ../rules/board { Board }
import ../rules/outing { Outing }
import ../rules/samples { board_with, possible_twigs }
import ./stairs { Depth, cellar_at }

// Lays twigs until there are none left.
fn scatter(edit played: Board, edit rng: Rng) {
  var twigs = possible_twigs(played)
  rng.shuffle(edit twigs)
  for twig in twigs {
    _ = played.lay(if rng.chance(0.5) { twig.flipped() } else { twig })
  }
}

test "twigs give the same walk, in whatever order and direction they're laid" (
  depth: Depth,
  seed: u32,
) {
  var rng = random.new(seed), played = Board(cellar_at(depth))
  scatter(edit played, edit rng)
  played.pick_up(played.twigs[0])
  scatter(edit played, edit rng)

  var twigs = played.twigs.map(twig => if rng.chance(0.5) { twig.flipped() } else { twig })
  rng.shuffle(edit twigs)
  again = board_with(played.cellar, twigs)
  expect again.route() == played.route() and Outing.on(again) == Outing.on(played)
}
