// A slow model of where she could get to, which knows nothing of circuits. Water is poured at her
// door, and spreads over a grid of spots until it meets walls.
import ../rules/geometry { Side }
import ../rules/vector { Vector, beside }

pub type Cell = (Int, Int)

// The offsets keep every spot off the lines between pegs.
pub fn spot_of(cell: Cell) -> Vector {
  Vector { x: 2.0 * F64(cell.0) + 0.3183, y: 2.0 * F64(cell.1) + 0.2718 }
}

fn turn(a: Vector, b: Vector, c: Vector) -> F64 {
  (b.x - a.x) * (c.y - a.y) - (b.y - a.y) * (c.x - a.x)
}

fn blocks(wall: Side, here: Vector, there: Vector) -> Bool {
  (a, b) = (Vector.of(wall.from), Vector.of(wall.to))
  turn(a, b, here) * turn(a, b, there) < 0.0 and turn(here, there, a) * turn(here, there, b) < 0.0
}

pub fn flood(home: Side, walls: [Side]) -> Set<Cell> {
  door = beside(home).times(0.5)
  start = (door.x.round().to_int_clamped(), door.y.round().to_int_clamped())
  var wet = Set.of([start]), edge: List<Cell> = [start]
  while edge.pop() is some((x, y)) {
    expect 0 <= x < 80 and 0 <= y < 50
    for next in [(x + 1, y), (x - 1, y), (x, y + 1), (x, y - 1)] {
      (here, there) = (spot_of((x, y)), spot_of(next))
      if wet.has(next) or walls.any(wall => blocks(wall, here, there)) { continue }
      wet.add(next)
      edge.push(next)
    }
  }

  wet
}

// SVG fills a polygon wherever its outline winds round.
pub fn is_filled(polygon: [Side], spot: Vector) -> Bool {
  var swept = 0.0
  for i, side in polygon {
    (a, b) = (Vector.of(side.from), Vector.of(polygon[(i + 1) % polygon.size].from))
    swept += turn(spot, a, b).atan2(a.minus(spot).dot(b.minus(spot)))
  }

  swept.abs() > 1.0
}
