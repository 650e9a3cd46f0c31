// Tests of the advice that hints are made from.
import random
import ../rules/advice { Advice }
import ../rules/board { Board }
import ../rules/cellar { Cellar }
import ../rules/geometry { Side, side }
import ../rules/samples { board_with }
import ./answers { all_layouts, wins, with_twigs_to_spare }
import ./layouts { scatter }
import ./stairs { Depth, cellar_at }

fn missing_from(played: Board, other: Board) -> List<Side> {
  in_order(other.twigs.filter(twig => not played.has_twig(twig)))
}

fn in_order(twigs: [Side]) -> List<Side> {
  twigs.map(twig => twig.as_wall()).sorted_by(it => (it.from.x, it.from.y, it.to.x, it.to.y))
}

fn moves_in(given: Advice) -> Int { given.to_pick_up.size + given.to_lay.size }

// The README's rules, tried on every winning board.
fn plain_advice(played: Board, won: [Board]) -> Advice {
  var best = won[0]
  for other in won[1..] {
    (moves, fewest) = (moves_in(way_to(other, played)), moves_in(way_to(best, played)))
    first_difference = in_order(missing_from(best, other) + missing_from(other, best))[0]
    if moves < fewest or (moves == fewest and other.has_twig(first_difference)) { best = other }
  }

  way_to(best, played)
}

fn way_to(goal: Board, played: Board) -> Advice {
  Advice { to_pick_up: missing_from(goal, played), to_lay: missing_from(played, goal) }
}

fn expect_plain_advice(room: Cellar, every_nth: Int) {
  boards = all_layouts(room)
  won = boards.filter(wins)
  for i, played in boards {
    if i % every_nth == 0 { expect Advice.on(played) == plain_advice(played, won) }
  }
}

test "the advice is the plain rule's, for all the twigs that a small cellar can have" {
  set_time_limit(120s)
  expect_plain_advice(cellar_at(each(1, 4, 7)), 1)
}

test "the advice is the plain rule's when answers have different numbers of twigs" {
  set_time_limit(120s)
  expect_plain_advice(with_twigs_to_spare(), 1)
}

test "each advised move is accepted, and leaves one fewer to make" (depth: Depth, seed: u32) {
  set_time_limit(120s)
  var rng = random.new(seed), played = Board(cellar_at(depth))
  scatter(edit played, edit rng)
  for _ in 0..rng.below(played.twigs.size) { played.pick_up(played.twigs[0]) }
  var given = Advice.on(played)
  var turned = played.twigs.map(twig => if rng.chance(0.5) { twig.flipped() } else { twig })
  rng.shuffle(edit turned)
  expect Advice.on(board_with(played.cellar, turned)) == given

  while given.first_move() is some(move) {
    expect not wins(played)
    match move {
      :lay(twig) => expect played.lay(twig) is none
      :pick_up(twig) => played.pick_up(twig)
    }

    next = Advice.on(played)
    expect moves_in(next) == moves_in(given) - 1
    given = next
  }

  expect wins(played)
}

test "two twigs that are each in an answer can't always both stay" {
  twigs = [side(84, 56, 105, 46), side(90, 66, 114, 55)]
  for twig in twigs {
    expect Advice.on(board_with(cellar_at(8), [twig])).to_pick_up.is_empty()
  }

  given = Advice.on(board_with(cellar_at(8), twigs))
  expect (given.to_pick_up.size, given.to_lay.size) == (1, 2)
}
