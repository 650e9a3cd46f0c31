// The way from the twigs on the floor to a nearest answer.
import ./answers
import ./board { Board, Move }
import ./geometry { Side }
import ./maze { Maze }

pub data Advice { to_pick_up: List<Side>, to_lay: List<Side> }

pub fn Advice.on(played: Board) -> Advice {
  puzzle = Maze(played.cellar)
  floor = puzzle.twigs.map(twig => played.has_twig(twig))

  // Of two answers that are as near, this takes the one with the first twig that they differ in.
  nearest = answers.all(puzzle).max_by(answer => (-differences(floor, answer), answer[..]))
    else panic("a cellar has to have an answer")
  (laid, wanted) = (puzzle.twigs_in(floor), puzzle.twigs_in(nearest))
  Advice {
    to_pick_up: laid.filter(twig => not wanted.has(twig)),
    to_lay: wanted.filter(twig => not laid.has(twig)),
  }
}

fn differences(a: [Bool], b: [Bool]) -> Int {
  var count = 0
  for i in 0..a.size {
    if a[i] != b[i] { count += 1 }
  }

  count
}

// Twigs are picked up first, so that none is in the way of one that's to be laid.
pub fn Advice.first_move(self) -> Move? {
  if @to_pick_up.first() is some(twig) { return :pick_up(twig) }
  :lay(try @to_lay.first())
}
