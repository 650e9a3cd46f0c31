// Exact geometry, in whole numbers. As on a screen, x grows to the east and y to the south.
import json { Json }

pub type Coordinate = Int where 0 <= it <= 255

pub data Point { x: Coordinate, y: Coordinate }
Point is Json

// One side of a straight wall: the one that she walks from `from` to `to`, with the wall on her
// right. Where it doesn't matter which, either side stands for the whole wall.
pub data Side { from: Point, to: Point }
Side is Json

// Bearings are this fine so that no two directions between points round to the same one.
const quarter_turn = 1_000_000
pub const full_turn = 4 * quarter_turn

pub fn point(x: Coordinate, y: Coordinate) -> Point { Point { x, y } }

pub fn side(x1: Coordinate, y1: Coordinate, x2: Coordinate, y2: Coordinate) -> Side {
  Side { from: point(x1, y1), to: point(x2, y2) }
}

pub fn Side.dx(self) -> Int { @to.x - @from.x }
pub fn Side.dy(self) -> Int { @to.y - @from.y }
pub fn Side.length_squared(self) -> Int { @dx() * @dx() + @dy() * @dy() }

// The other side of the same wall.
pub fn Side.flipped(self) -> Side { Side { from: @to, to: @from } }

// The same one of a wall's two sides, whichever of them is given. Floats round differently from the
// two ends of a wall, so a rule that uses them measures along this side.
pub fn Side.as_wall(self) -> Side {
  if (@from.x, @from.y) <= (@to.x, @to.y) { self } else { @flipped() }
}

pub fn Side.is_same_wall(self, other: Side) -> Bool { self == other or self == other.flipped() }
pub fn Side.ends_at(self, corner: Point) -> Bool { @from == corner or @to == corner }

// A number that grows as the direction swings clockwise from east. It isn't proportional to the
// angle, but it puts directions in the same order, with no trigonometry.
pub fn Side.bearing(self) -> Int {
  claim 0 <= result < full_turn

  (dx, dy) = (@dx(), @dy())
  if dx > 0 and dy >= 0 { return within_quarter(dx, dy) }
  if dy > 0 { return quarter_turn + within_quarter(dy, -dx) }
  if dx < 0 { return 2 * quarter_turn + within_quarter(-dx, -dy) }
  if dy < 0 { return 3 * quarter_turn + within_quarter(-dy, dx) }
  0
}

fn within_quarter(ahead: Int, across: Int) -> Int {
  require 0 < ahead <= 255 and 0 <= across <= 255
  claim 0 <= result < quarter_turn

  quarter_turn * across / (ahead + across)
}

// Of two directions in the same half of the compass, the one with the greater bearing really is the
// one that's to the right of the other. The half that starts at east comes first.
pub proof fn bearings_run_clockwise(a: Side, b: Side) {
  require a.from != a.to and b.from != b.to
  claim if heads_south(a) == heads_south(b) {
    (a.bearing() < b.bearing()) == (a.dx() * b.dy() > a.dy() * b.dx())
  } else {
    (a.bearing() < b.bearing()) == heads_south(a)
  }

  (x1, y1, x2, y2) = (a.dx().abs(), a.dy().abs(), b.dx().abs(), b.dy().abs())
  if x1 > 0 and x2 > 0 { rounding_keeps_order(x1, y1, x2, y2) }
  if y1 > 0 and y2 > 0 { rounding_keeps_order(y1, x1, y2, x2) }
}

proof fn rounding_keeps_order(ahead1: Int, across1: Int, ahead2: Int, across2: Int) {
  require 0 < ahead1 <= 255 and 0 <= across1 <= 255 and 0 < ahead2 <= 255 and 0 <= across2 <= 255
  claim (within_quarter(ahead1, across1) < within_quarter(ahead2, across2))
    == (ahead1 * across2 > across1 * ahead2)

  (first, second) = (within_quarter(ahead1, across1), within_quarter(ahead2, across2))
  (sum1, sum2) = (ahead1 + across1, ahead2 + across2)
  both = sum1 * sum2
  prove 0 < both < quarter_turn
  prove first * both <= quarter_turn * across1 * sum2 < (first + 1) * both
  prove second * both <= quarter_turn * across2 * sum1 < (second + 1) * both
}

pub spec fn heads_south(line: Side) -> Bool { line.dy() > 0 or (line.dy() == 0 and line.dx() > 0) }

// Positive if `spot` is to the right of the side's line, negative to its left, and 0 on it.
pub fn Side.lean(self, spot: Point) -> Int {
  @dx() * (spot.y - @from.y) - @dy() * (spot.x - @from.x)
}

fn Side.straddles(self, line: Side) -> Bool {
  (start, end) = (line.lean(@from), line.lean(@to))
  start < 0 < end or end < 0 < start
}

// Whether two walls pass through each other. Walls that only touch don't cross.
pub fn Side.crosses(self, other: Side) -> Bool {
  claim result == (is_met_partway(self, other) and is_met_partway(other, self))

  @straddles(other) and other.straddles(self)
}

// Solves for where two lines meet, which is `along / whole` of the way from one end of `wall`.
spec fn is_met_partway(wall: Side, line: Side) -> Bool {
  whole = wall.dx() * line.dy() - wall.dy() * line.dx()
  along = (line.from.x - wall.from.x) * line.dy() - (line.from.y - wall.from.y) * line.dx()
  0 < along < whole or whole < along < 0
}
