// The line that her body follows, a feeler's length out from the sides that she walks.
import math { pi }
import ../rules/geometry { Side }
import ../rules/vector { Vector, beside, feeler_length, heading, outward }

// An arc round a corner is drawn as straight pieces, each of which turns by at most this angle.
const arc_step = pi / 8.0

// `distance` is how far she has walked when she gets to `spot`.
pub data Step { spot: Vector, distance: F64 }

pub data Pose { spot: Vector, degrees: F64 }

pub type Trail {
  sides: List<Side>,
  pub readonly steps: List<Step>,
  // How far she has walked when she gets to the middle of each side.
  arrivals: Map<Side, F64>,
}

// The trail runs from the middle of the first side to the middle of the last.
pub fn Trail.new(sides: [Side]) -> Trail {
  require not sides.is_empty()

  var trail = Trail {
    sides,
    steps: [Step { spot: beside(sides[0]), distance: 0.0 }],
    arrivals: Map(),
  }

  for i in 1..sides.size {
    for spot in corner(sides[i - 1], sides[i]) { trail.walk_to(spot) }
    trail.walk_to(beside(sides[i]))
    trail.arrivals[sides[i]] = trail.length()
  }

  trail
}

pub fn Trail.round(circuit: [Side]) -> Trail { Trail(circuit + circuit[..1]) }

// A left turn is the inside of a corner, which she cuts. Otherwise she swings round the outside.
fn corner(arriving: Side, leaving: Side) -> List<Vector> {
  peg = Vector.of(arriving.to)
  cosine = heading(arriving).dot(heading(leaving)).clamp(-1.0, 1.0)
  if arriving.lean(leaving.to) < 0 {
    return [peg.plus(outward(arriving).plus(outward(leaving)).times(1.0 / (1.0 + cosine)))]
  }

  swing = cosine.acos()
  pieces = (swing / arc_step).ceil().to_int_clamped(1, 8)
  List.filled_by(pieces + 1, i => {
    angle = outward(arriving).angle() + swing * F64(i) / F64(pieces)
    peg.plus(Vector.at_angle(angle).times(feeler_length))
  })
}

fn Trail.end(self) -> Step { @steps[@steps.size - 1] }

fn Trail.walk_to(edit self, spot: Vector) {
  step = Step { spot, distance: @length() + spot.distance(@end().spot) }
  @steps.push(step)
}

pub fn Trail.length(self) -> F64 { @end().distance }

pub fn Trail.has_reached(self, side: Side, distance: F64) -> Bool {
  @arrivals.get(side) is some(arrival) and arrival <= distance
}

pub fn Trail.spot_at(self, distance: F64) -> Vector {
  ahead = @steps.partition_point(step => step.distance <= distance)
  if ahead == 0 { return @steps[0].spot }
  if ahead == @steps.size { return @end().spot }
  (last, next) = (@steps[ahead - 1], @steps[ahead])
  last.spot.toward(next.spot, (distance - last.distance) / (next.distance - last.distance))
}

// She points from her tail to her head, which are both on the trail, so she turns smoothly.
pub fn Trail.pose_at(self, distance: F64) -> Pose {
  body = @spot_at(distance + feeler_length).minus(@spot_at(distance - feeler_length))
  Pose { spot: @spot_at(distance), degrees: body.angle().to_degrees() }
}

// Where her feeler meets the wall.
pub fn Trail.touch_at(self, distance: F64) -> Vector {
  spot = @spot_at(distance)
  nearest = @sides.min_by(side => spot.distance_to_wall(side)) else panic("a trail has a side")
  spot.nearest_on(nearest)
}

// Poses at even intervals along the trail, which are no closer together than `gap`.
pub fn Trail.poses_every(self, gap: F64) -> List<Pose> {
  count = (@length() / gap).to_int_clamped(0, 1000)
  List.filled_by(count, i => @pose_at((F64(i) + 0.5) * @length() / F64(count)))
}

pub fn Trail.between(self, start: F64, end: F64) -> List<Vector> {
  passed = @steps.filter(step => start < step.distance < end).map(step => step.spot)
  [@spot_at(start)] + passed + [@spot_at(end)]
}
