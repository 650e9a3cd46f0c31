// A cellar with every twig that it could take drawn in at once, as tables that a search can follow
// much faster than it could lay twigs on a board.
import ./board { Board, are_clear, suits }
import ./cellar { Cellar }
import ./geometry { Side }
import ./walls { Walls }

// One side of a wall, or of a twig that may or may not be laid. Twigs and ways go by their
// positions.
pub data Way {
  twig: Size?,
  crumb: Size?,
  has_web: Bool,
  // The way that she tries once she has walked this one, and the one that she tries if it's not
  // there.
  onward: Size,
  instead: Size,
}

pub type Maze {
  pub readonly room: Cellar,
  // Each runs from its west end, and they're listed from west to east, and then north to south.
  pub readonly twigs: List<Side>,
  // For each twig, those that can't be on the floor with it.
  pub readonly rivals: List<List<Size>>,
  pub readonly walls: Walls,
  // There's a way for each side of those walls.
  pub readonly ways: List<Way>,
  pub readonly home: Size,
}
  claim every twig: Side { @twigs.has(twig) == is_possible(@room, twig) }
  claim @twigs.all_distinct(twig => twig)
  claim @rivals.size == @twigs.size
  claim every i in 0..@twigs.size { are_rivals_of(@twigs[i], @twigs, @rivals[i]) }
  claim every side: Side {
    @walls.sides.has(side) == (@room.has_side(side) or @twigs.has(side.as_wall()))
  }
  claim @ways.size == @walls.sides.size and @walls.sides.find(@room.home) == @home
  claim every i, side in @walls.sides { is_way_along(side, @ways[i], @room, @twigs, @walls) }

pub spec fn is_possible(room: Cellar, twig: Side) -> Bool {
  room.twig_count() > 0 and suits(room, twig) and twig == twig.as_wall()
}

pub spec fn are_rivals_of(twig: Side, twigs: [Side], rivals: [Size]) -> Bool {
  (every i in rivals { i < twigs.size })
    and every i in 0..twigs.size { rivals.has(i) == not are_clear(twig, twigs[i]) }
}

pub spec fn is_way_along(side: Side, way: Way, room: Cellar, twigs: [Side], walls: Walls) -> Bool {
  walls.sides.has(side)
    and way.twig == twigs.find(side.as_wall())
    and way.crumb == room.crumbs.find(side)
    and way.has_web == room.webs.has(side)
    and walls.sides.find(walls.next(side)) == way.onward
    and walls.sides.find(walls.next(side.flipped())) == way.instead
}

pub fn Maze.new(take room: Cellar) -> Maze {
  claim result.room == room

  empty = Board(room)
  twigs = possible_twigs(empty)
  var walls = copy empty.walls
  for at, twig in twigs {
    invariant every side: Side {
      walls.sides.has(side) == (room.has_side(side) or twigs[..at].has(side.as_wall()))
    }

    // The longer of two such twigs would run over the other's peg.
    if not walls.can_add(twig) { panic("two twigs can't leave a peg in the same direction") }
    walls.add(twig)
  }

  ways = walls.sides.map(side => Way {
    twig: twigs.find(side.as_wall()),
    crumb: room.crumbs.find(side),
    has_web: room.webs.has(side),
    onward: position(walls.sides, walls.next(side)),
    instead: position(walls.sides, walls.next(side.flipped())),
  })

  rivals = twigs.map(twig => rivals_of(twig, twigs))
  Maze { home: position(walls.sides, room.home), room, twigs, rivals, walls, ways }
}

// A set of twigs says, for each of the maze's, whether it's laid.
pub fn Maze.twigs_in(self, set: [Bool]) -> List<Side> {
  require set.size == @twigs.size
  claim result == chosen(@twigs, set, set.size)

  var twigs = List<Side>()
  for i, twig in @twigs {
    if set[i] { twigs.push(twig) }
  }

  twigs
}

// The twigs that the set has, among the first few.
pub spec fn chosen(twigs: [Side], set: [Bool], few: Int) -> [Side] {
  require 0 <= few <= set.size and set.size == twigs.size
  claim result.size == set[..few].count(is_laid => is_laid)
  claim every twig: Side {
    result.has(twig) == any i in 0..few { set[i] and twigs[i] == twig }
  }

  claim if twigs.all_distinct(twig => twig) { result.all_distinct(twig => twig) }

  if few == 0 { return [] }
  if set[few - 1] {
    chosen(twigs, set, few - 1) + [twigs[few - 1]]
  } else {
    chosen(twigs, set, few - 1)
  }
}

pub spec fn Maze.describes(self, set: [Bool], played: Board) -> Bool {
  played.cellar == @room
    and set.size == @twigs.size
    and every i in 0..set.size { set[i] == played.has_twig(@twigs[i]) }
}

// Whatever twigs are laid, the maze has them, and none is one of the cellar's own walls.
pub proof fn it_has_every_board(puzzle: Maze, played: Board) {
  require played.cellar == puzzle.room
  claim every twig: Side {
    if played.has_twig(twig) { puzzle.twigs.has(twig.as_wall()) }
  }

  claim every side in played.walls.sides { puzzle.walls.sides.has(side) }
  claim every twig in puzzle.twigs { not puzzle.room.has_side(twig) }

  prove every twig: Side {
    if played.has_twig(twig) { is_possible(puzzle.room, twig.as_wall()) }
  } by {
    board.laid_either_way(played, twig.as_wall(), twig)
  }
}

fn possible_twigs(empty: Board) -> List<Side> {
  proved require empty.twigs.is_empty()
  claim every twig: Side { result.has(twig) == is_possible(empty.cellar, twig) }
  claim result.all_distinct(twig => twig)

  var twigs = List<Side>()
  pegs = empty.cellar.pegs()
  for at, from in pegs {
    invariant every twig: Side {
      twigs.has(twig) == (is_possible(empty.cellar, twig) and pegs[..at].has(twig.from))
    }

    invariant twigs.all_distinct(twig => twig)

    targets = empty.targets(from)
    for i, to in targets {
      invariant every twig: Side {
        twigs.has(twig)
          == (is_possible(empty.cellar, twig)
            and (pegs[..at].has(twig.from) or (twig.from == from and targets[..i].has(twig.to))))
      }

      twig = Side { from, to }
      if twig == twig.as_wall() and not twigs.has(twig) { twigs.push(twig) }
    }
  }

  twigs.sorted_by(twig => (twig.from.x, twig.from.y, twig.to.x, twig.to.y))
}

fn rivals_of(twig: Side, twigs: [Side]) -> List<Size> {
  claim are_rivals_of(twig, twigs, result)

  var rivals = List<Size>()
  for i, other in twigs {
    if board.clash(twig, other) { rivals.push(i) }
  }

  rivals
}

fn position(sides: [Side], side: Side) -> Size {
  sides.find(side) else panic("there's no such side")
}
