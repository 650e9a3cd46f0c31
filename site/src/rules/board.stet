// A cellar with the player's twigs in it, and the rules for where a twig may go.
import ./cellar { Cellar }
import ./geometry { Point, Side }
import ./vector { Vector, beside, feeler_length, middle }
import ./walls { Walls, overlap }

part specs/board, proofs/board

// The longest gap that a twig can span.
pub const reach = 34

pub type Move = lay(Side) | pick_up(Side)

pub type Refusal =
  | none_left
  | not_on_pegs
  | too_long
  | along_wall
  | crosses_wall
  | off_floor
  | too_tight

// What a new twig does to the circuits at its two ends.
pub type Effect = merges | splits

pub type Board {
  pub readonly cellar: Cellar,
  pub readonly twigs: List<Side>,
  // The cellar's own walls together with the twigs.
  pub readonly walls: Walls,
  fixed: List<Side>,
}
  // The twigs on the floor always meet every rule for twigs.
  claim is_layout(@cellar, @twigs)
  // No twig is one of the cellar's own walls. `is_layout` covers this, but the proofs about
  // circuits are much slower if they have to work it out.
  claim every twig in @twigs { not @fixed.has(twig) and not @fixed.has(twig.flipped()) }
  // She follows the cellar's own walls and the twigs, and nothing else.
  claim every side: Side { @fixed.has(side) == @cellar.has_side(side) }
  claim every side: Side {
    @walls.sides.has(side) == (@fixed.has(side) or @twigs.has(side) or @twigs.has(side.flipped()))
  }
  // Her home is on a wall, and no side has two crumbs.
  claim @fixed.has(@cellar.home)
  claim @cellar.crumbs.all_distinct(crumb => crumb)

pub fn Board.new(take cellar: Cellar) -> Board {
  claim result.cellar == cellar and result.twigs.is_empty()

  var walls = Walls()
  standing = cellar.walls()
  for at, wall in standing {
    invariant every side: Side {
      walls.sides.has(side) == (standing[..at].has(side) or standing[..at].has(side.flipped()))
    }

    if not walls.can_add(wall) { panic("a cellar's walls can't overlap") }
    walls.add(wall)
  }

  if not walls.sides.has(cellar.home) { panic("her home has to be on a wall") }
  if has_repeats(cellar.crumbs) { panic("a side can't have two crumbs") }
  Board { cellar, twigs: [], fixed: walls.sides, walls }
}

fn has_repeats(sides: [Side]) -> Bool {
  claim result == not sides.all_distinct(side => side)

  for i, side in sides {
    if sides[..i].has(side) { return true }
  }

  false
}

// Any of the twigs that break a rule are left out.
pub fn Board.with_twigs(take room: Cellar, twigs: [Side]) -> Board {
  claim result.cellar == room
  claim every twig in result.twigs { twigs.has(twig) }
  claim if is_layout(room, twigs) { result.twigs == twigs }

  var laid = Board(room)
  for twig in twigs { _ = laid.lay(twig) }
  laid
}

// Why this twig can't be laid, or none if it can.
pub fn Board.refusal(self, twig: Side) -> Refusal? {
  claim (result is none) == @allows(twig)

  proof clear_of_every_side(self, twig)
  if @twigs_left() == 0 { return :none_left }
  if twig.from == twig.to or not @has_peg(twig.from) or not @has_peg(twig.to) {
    return :not_on_pegs
  }

  if twig.length_squared() > reach * reach { return :too_long }
  if not @walls.can_add(twig) { return :along_wall }
  if @walls.sides.any(wall => twig.crosses(wall)) { return :crosses_wall }
  if not @cellar.is_open_floor(middle(twig.as_wall())) { return :off_floor }
  if @walls.sides.any(
    wall => crowds(twig, wall) or crowds(wall, twig) or crowds(wall, twig.flipped())
  ) {
    return :too_tight
  }

  none
}

fn Board.has_peg(self, peg: Point) -> Bool {
  claim result == @cellar.has_peg(peg)

  proof cellar.pegs_are_the_ends_of_walls(@cellar, peg)
  @fixed.any(side => side.from == peg)
}

// Whether a wall leaves her no room to round the first corner of a side, or to reach its middle.
fn crowds(wall: Side, side: Side) -> Bool {
  line = wall.as_wall()
  if beside(side).distance_to_wall(line) < feeler_length { return true }
  not line.ends_at(side.from) and Vector.of(side.from).distance_to_wall(line) < 2.0 * feeler_length
}

// Whether two twigs can't be on the floor together, whatever else is there.
pub fn clash(a: Side, b: Side) -> Bool {
  claim result == not are_clear(a, b)

  a.crosses(b)
    or hems_in(a, b)
    or hems_in(a, b.flipped())
    or hems_in(b, a)
    or hems_in(b, a.flipped())
}

fn hems_in(wall: Side, side: Side) -> Bool {
  overlap(wall, side) or overlap(wall.flipped(), side) or crowds(wall, side)
}

// Lays the twig, or returns why it can't be laid.
pub fn Board.lay(edit self, twig: Side) -> Refusal? {
  claim (result is none) == (old self).allows(twig)
  claim if result is none { @twigs == old @twigs + [twig] } else { identical(self, old self) }
  claim @cellar == old @cellar and @fixed == old @fixed

  if @refusal(twig) is some(refusal) { return refusal }
  prove every other in @twigs { are_clear(other, twig) }
  @walls.add(twig)
  @twigs.push(twig)
  none
}

// Only twigs can be picked up, so this does nothing to one of the cellar's own walls.
pub fn Board.pick_up(edit self, twig: Side) {
  claim @cellar == old @cellar and @fixed == old @fixed
  claim every other: Side {
    @twigs.has(other) == (old @twigs.has(other) and not other.is_same_wall(twig))
  }

  if not @has_twig(twig) { return }
  @walls.remove(twig)
  @twigs.retain(other => not other.is_same_wall(twig))
}

pub fn Board.has_twig(self, twig: Side) -> Bool { @twigs.has(twig) or @twigs.has(twig.flipped()) }
pub fn Board.twigs_left(self) -> Int { @cellar.twig_count() - @twigs.size }

// The pegs that a twig could be laid to from this one.
pub fn Board.targets(self, from: Point) -> List<Point> {
  claim every to: Point { result.has(to) == @allows(Side { from, to }) }

  @cellar.pegs().filter(to => @refusal(Side { from, to }) is none)
}

// The twig whose end is lifted by taking hold of this peg. It's named from the peg that stays.
pub fn Board.lifted_at(self, peg: Point) -> Side? {
  claim (result is not none)
    == (@twigs.size == @cellar.twig_count()
      and @twigs.count(twig => twig.from == peg or twig.to == peg) == 1)
  claim if result is some(twig) { @has_twig(twig) and twig.to == peg }

  if @twigs_left() > 0 { return none }
  [twig] = @twigs.filter(twig => twig.ends_at(peg)) else return none
  if twig.to == peg { twig } else { twig.flipped() }
}

pub fn Board.without(self, twig: Side) -> Board {
  require @has_twig(twig)
  claim result.cellar == @cellar and result.twigs.size == @twigs.size - 1
  claim result.twigs == @twigs.filter(other => not other.is_same_wall(twig))
  claim every laid: Side { result.allows(laid) == @allows_instead(laid, twig) }

  proof just_one_twig_goes(self, twig)
  var rest = self
  rest.pick_up(twig)
  rest
}

// Moves the end that's at `twig.to`, or returns why it can't go to this peg.
pub fn Board.move_end(edit self, twig: Side, to: Point) -> Refusal? {
  require @has_twig(twig)
  spec laid = Side { from: twig.from, to }
  claim (result is none) == (old self).allows_instead(laid, twig)
  claim if result is none {
    @twigs == (old @twigs).filter(other => not other.is_same_wall(twig)) + [laid]
  } else {
    identical(self, old self)
  }

  // Whatever happens, no twig is lost or gained, and no other twig changes.
  claim @cellar == old @cellar and @twigs.size == old @twigs.size
  claim every other in old @twigs { other.is_same_wall(twig) or @twigs.has(other) }

  var moved = @without(twig)
  if moved.lay(Side { from: twig.from, to }) is some(refusal) { return refusal }
  self = moved
  none
}

// The pegs that are offered while this one is held, for a new twig or for the end that it lifts.
pub fn Board.offered(self, held: Point) -> List<Point> {
  claim every to: Point {
    result.has(to) == match @lifted_at(held) {
      some(twig) => to != held and @allows_instead(Side { from: twig.from, to }, twig)
      none => @allows(Side { from: held, to })
    }
  }

  twig = @lifted_at(held) else return @targets(held)
  @without(twig).targets(twig.from).filter(to => to != held)
}

// The circuit that passes her home.
pub fn Board.route(self) -> List<Side> {
  claim never panics
  claim terminates
  claim @walls.is_circuit(result) and result[0] == @cellar.home

  @walls.circuit(@cellar.home)
}

// A twig that merged two circuits is walked on both sides in one trip. One that split a circuit has
// a side in each half.
pub fn Board.effect_of(self, twig: Side) -> Effect {
  require @has_twig(twig)

  if @walls.circuit(twig).has(twig.flipped()) { :merges } else { :splits }
}

// The outlines of the parts of the room that twigs have fenced off from her.
pub fn Board.shut_away(self) -> List<List<Side>> {
  claim every part in result {
    @walls.is_circuit(part) and any side in part { @has_twig(side) }
  }

  home = beside(@cellar.home)
  @walls.circuits().filter(circuit => {
    circuit.any(side => @has_twig(side))
      and faces_inward(circuit)
      and not cellar.encloses(circuit.map(side => side.from), home)
  })
}

// She goes counterclockwise round the inside of a space, which makes its signed area negative.
fn faces_inward(circuit: [Side]) -> Bool {
  circuit.sum(side => side.from.x * side.to.y - side.to.x * side.from.y) < 0
}
