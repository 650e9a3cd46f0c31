// A small cellar for tests, whose answers are easy to work out by hand.
//
//   0      40     80     120
//   +------+------+------+  0
//   |   +---+    +---+   |  20
//   |   |   |    |   |   |
//   |   +---+    +---+   |  40
//   +------+-home-+------+  60
import ./board { Board }
import ./cellar { Cellar, crate, points }
import ./geometry { Side, side }

pub const west_crumb = side(25, 20, 45, 20)
pub const east_crumb = side(75, 20, 95, 20)
pub const west_twig = side(40, 60, 45, 40)
pub const east_twig = side(80, 60, 75, 40)

pub fn two_crates() -> Cellar {
  Cellar {
    name: "Two crates",
    advice: "",
    room: points([(0, 0), (0, 60), (40, 60), (80, 60), (120, 60), (120, 0), (80, 0), (40, 0)]),
    things: [crate(35, 30), crate(85, 30)],
    home: side(40, 60, 80, 60),
    crumbs: [west_crumb, east_crumb],
    answer: [west_twig, east_twig],
  }
}

pub fn board_with(take room: Cellar, twigs: [Side]) -> Board {
  var laid = Board(room)
  for twig in twigs { expect laid.lay(twig) is none }
  laid
}

// Every twig that could be laid next, in one of its two directions.
pub fn possible_twigs(played: Board) -> List<Side> {
  pegs = played.cellar.pegs()
  var twigs = List<Side>()
  for i, from in pegs { twigs += pegs[i + 1..].map(to => Side { from, to }) }
  twigs.filter(twig => played.refusal(twig) is none)
}
