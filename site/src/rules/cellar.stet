// A cellar as the player finds it, before any twig is laid.
import math { tau }
import ./geometry { Point, Side, point }
import ./vector { Vector }

pub type Kind = jar | crate | barrel | slat

// Something that stands on the floor. The corners of a solid thing run clockwise. A slat is a thin
// board on its edge, which has two ends and no inside.
pub data Thing { kind: Kind, corners: List<Point> } where corners.size >= 2

pub data Cellar {
  name: Text,
  advice: Text,
  // The pegs of the outer wall, counterclockwise, which is the way that she walks it.
  room: List<Point>,
  things: List<Thing>,
  home: Side,
  // In an ordered cellar, she has to come to the crumbs in the order of this list.
  crumbs: List<Side>,
  is_ordered: Bool = false,
  webs: List<Side> = [],
  // One way to solve the cellar. The player gets as many twigs as it has.
  answer: List<Side>,
}

pub fn points(pairs: [(Int, Int)]) -> List<Point> { pairs.map(((x, y)) => point(x, y)) }

// A thing is placed by its center, and turned clockwise by `tilt` degrees.
pub fn jar(x: Int, y: Int, tilt: Int = 0) -> Thing {
  Thing { kind: :jar, corners: ring(point(x, y), 6, 11.6, F64(tilt)) }
}

pub fn crate(x: Int, y: Int, tilt: Int = 0) -> Thing {
  Thing { kind: :crate, corners: ring(point(x, y), 4, 14.2, F64(tilt) + 45.0) }
}

pub fn barrel(x: Int, y: Int) -> Thing {
  Thing { kind: :barrel, corners: ring(point(x, y), 8, 16.2, 22.5) }
}

pub fn slat(pairs: [(Int, Int)]) -> Thing { Thing { kind: :slat, corners: points(pairs) } }

fn ring(center: Point, count: Size, radius: F64, first_degrees: F64) -> List<Point> {
  List.filled_by(count, i => {
    spoke = Vector.at_angle(first_degrees.to_radians() + tau * F64(i) / F64(count)).times(radius)
    point(center.x + spoke.x.round().to_int_clamped(), center.y + spoke.y.round().to_int_clamped())
  })
}

// The sides from each corner to the next, and from the last back to the first.
pub fn outline(corners: [Point]) -> List<Side> {
  claim every wall: Side { result.has(wall) == links(corners, true, wall) }

  List.filled_by(corners.size, i => Side { from: corners[i], to: corners[(i + 1) % corners.size] })
}

// Whether a wall runs from a corner to the next, or, in a closed shape, from the last to the first.
pub spec fn links(corners: [Point], is_closed: Bool, wall: Side) -> Bool {
  (any i in 0..corners.size - 1 { wall.from == corners[i] and wall.to == corners[i + 1] })
    or (is_closed and corners.last() == wall.from and corners.first() == wall.to)
}

pub spec fn Cellar.has_wall(self, wall: Side) -> Bool {
  links(@room, true, wall)
    or any thing in @things { links(thing.corners, thing.kind != :slat, wall) }
}

pub spec fn Cellar.has_side(self, side: Side) -> Bool {
  @has_wall(side) or @has_wall(side.flipped())
}

pub spec fn Cellar.has_peg(self, peg: Point) -> Bool {
  @room.has(peg) or any thing in @things { thing.corners.has(peg) }
}

pub proof fn pegs_are_the_ends_of_walls(room: Cellar, peg: Point) {
  claim room.has_peg(peg) == any side: Side { room.has_side(side) and side.from == peg }

  corners_are_the_ends_of_links(room.room, true, peg)
  prove every thing in room.things {
    thing.corners.has(peg) == any wall: Side {
      links(thing.corners, thing.kind != :slat, wall) and wall.ends_at(peg)
    }
  } by {
    corners_are_the_ends_of_links(thing.corners, thing.kind != :slat, peg)
  }

  prove every wall: Side {
    if room.has_wall(wall) { room.has_side(wall) and room.has_side(wall.flipped()) }
  }
}

proof fn corners_are_the_ends_of_links(corners: [Point], is_closed: Bool, peg: Point) {
  require is_closed or corners.size >= 2
  claim corners.has(peg) == any wall: Side { links(corners, is_closed, wall) and wall.ends_at(peg) }

  at = corners.find(peg) else return
  wall = if at > 0 {
    Side { from: corners[at - 1], to: peg }
  } else {
    Side { from: peg, to: corners.get(1) else peg }
  }

  prove links(corners, is_closed, wall)
}

pub fn Thing.walls(self) -> List<Side> {
  claim every wall: Side { result.has(wall) == links(@corners, @kind != :slat, wall) }

  var walls = outline(@corners)
  if @kind == :slat { _ = walls.pop() }
  walls
}

pub fn Thing.center(self) -> Vector {
  total = Vector {
    x: @corners.sum(corner => F64(corner.x)),
    y: @corners.sum(corner => F64(corner.y)),
  }

  total.times(1.0 / F64(@corners.size))
}

pub fn Cellar.twig_count(self) -> Int { @answer.size }

pub fn Cellar.walls(self) -> List<Side> {
  claim every wall: Side { result.has(wall) == @has_wall(wall) }

  outline(@room) + @things.flat_map(thing => thing.walls())
}

// Crumbs are numbered from 1, and only in an ordered cellar.
pub fn Cellar.number_of(self, crumb: Side) -> Int? {
  if @is_ordered { @crumbs.find(crumb).map(index => Int(index) + 1) } else { none }
}

// The corners that a twig can be tied to.
pub fn Cellar.pegs(self) -> List<Point> {
  claim every peg: Point { result.has(peg) == @has_peg(peg) }

  var pegs = copy @room
  for thing in @things { pegs += thing.corners.filter(corner => not pegs.has(corner)) }
  pegs
}

pub fn Cellar.is_open_floor(self, spot: Vector) -> Bool {
  encloses(@room, spot)
    and not @things.any(thing => thing.kind != :slat and encloses(thing.corners, spot))
}

// A ray from inside a shape crosses its outline an odd number of times.
pub fn encloses(corners: [Point], spot: Vector) -> Bool {
  outline(corners).count(wall => is_due_east(wall, spot)) % 2 == 1
}

fn is_due_east(wall: Side, spot: Vector) -> Bool {
  (start, end) = (Vector.of(wall.from), Vector.of(wall.to))
  if (start.y > spot.y) == (end.y > spot.y) { return false }
  start.toward(end, (spot.y - start.y) / (end.y - start.y)).x > spot.x
}
