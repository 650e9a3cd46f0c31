// A cellar with every twig that it could take drawn in at once, as tables that a search can follow
// much faster than it could lay twigs on a board.
import ./board { Board }
import ./cellar { Cellar }
import ./geometry { Side }

// One side of a wall, or of a twig that may or may not be laid. Twigs and ways go by their
// positions.
pub data Way {
  twig: Size?,
  crumb: Size?,
  has_web: Bool,
  // The way that she tries once she has walked this one, and the one that she tries if it's not
  // there.
  onward: Size,
  instead: Size,
}

pub type Maze {
  pub readonly room: Cellar,
  // Each runs from its west end, and they're listed from west to east, and then north to south.
  pub readonly twigs: List<Side>,
  // For each twig, those that can't be on the floor with it.
  pub readonly rivals: List<List<Size>>,
  pub readonly ways: List<Way>,
  pub readonly home: Size,
}

pub fn Maze.new(take room: Cellar) -> Maze {
  empty = Board(room)
  twigs = possible_twigs(empty)
  var walls = copy empty.walls
  for twig in twigs {
    // The longer of two such twigs would run over the other's peg.
    if not walls.can_add(twig) { panic("two twigs can't leave a peg in the same direction") }
    walls.add(twig)
  }

  ways = walls.sides.map(side => Way {
    twig: twigs.find(side.as_wall()),
    crumb: room.crumbs.find(side),
    has_web: room.webs.has(side),
    onward: position(walls.sides, walls.next(side)),
    instead: position(walls.sides, walls.next(side.flipped())),
  })

  rivals = twigs.map(twig => rivals_of(twig, twigs))
  Maze { home: position(walls.sides, room.home), room, twigs, rivals, ways }
}

// A set of twigs says, for each of the maze's, whether it's laid.
pub fn Maze.twigs_in(self, set: [Bool]) -> List<Side> {
  var twigs = List<Side>()
  for i, twig in @twigs {
    if set[i] { twigs.push(twig) }
  }

  twigs
}

fn possible_twigs(empty: Board) -> List<Side> {
  var twigs = List<Side>()
  for from in empty.cellar.pegs() {
    twigs += empty.targets(from).map(to => Side { from, to }).filter(twig => twig == twig.as_wall())
  }

  twigs.sorted_by(twig => (twig.from.x, twig.from.y, twig.to.x, twig.to.y))
}

fn rivals_of(twig: Side, twigs: [Side]) -> List<Size> {
  var rivals = List<Size>()
  for i, other in twigs {
    if board.clash(twig, other) { rivals.push(i) }
  }

  rivals
}

fn position(sides: [Side], side: Side) -> Size {
  sides.find(side) else panic("there's no such side")
}
