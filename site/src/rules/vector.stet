// Positions that fall between whole numbers, for measuring gaps and for drawing.
import ./geometry { Point, Side }

// How far from a wall the middle of her body stays.
pub const feeler_length = 3.0

pub data Vector { x: F64, y: F64 }

pub fn Vector.of(corner: Point) -> Vector { Vector { x: F64(corner.x), y: F64(corner.y) } }
pub fn Vector.at_angle(angle: F64) -> Vector { Vector { x: angle.cos(), y: angle.sin() } }

pub fn Vector.plus(self, other: Vector) -> Vector { Vector { x: @x + other.x, y: @y + other.y } }
pub fn Vector.minus(self, other: Vector) -> Vector { Vector { x: @x - other.x, y: @y - other.y } }
pub fn Vector.times(self, scale: F64) -> Vector { Vector { x: @x * scale, y: @y * scale } }
pub fn Vector.dot(self, other: Vector) -> F64 { @x * other.x + @y * other.y }
pub fn Vector.length(self) -> F64 { @dot(self).sqrt() }
pub fn Vector.angle(self) -> F64 { @y.atan2(@x) }
pub fn Vector.distance(self, other: Vector) -> F64 { @minus(other).length() }

pub fn Vector.toward(self, other: Vector, fraction: F64) -> Vector {
  @plus(other.minus(self).times(fraction))
}

pub fn Vector.distance_to_wall(self, wall: Side) -> F64 { @distance(@nearest_on(wall)) }

pub fn Vector.nearest_on(self, wall: Side) -> Vector {
  (start, end) = (Vector.of(wall.from), Vector.of(wall.to))
  fraction = @minus(start).dot(end.minus(start)) / F64(wall.length_squared())
  start.toward(end, fraction.clamp(0.0, 1.0))
}

// The way that she faces as she walks a side, as a vector of length 1.
pub fn heading(side: Side) -> Vector {
  span = Vector.of(side.to).minus(Vector.of(side.from))
  span.times(1.0 / span.length())
}

// From the wall to her body, which is to her left.
pub fn outward(side: Side) -> Vector {
  ahead = heading(side)
  Vector { x: ahead.y, y: -ahead.x }.times(feeler_length)
}

pub fn middle(side: Side) -> Vector { Vector.of(side.from).toward(Vector.of(side.to), 0.5) }

// Where she stands halfway along a side. This is where a side's crumb lies.
pub fn beside(side: Side) -> Vector { middle(side).plus(outward(side)) }
