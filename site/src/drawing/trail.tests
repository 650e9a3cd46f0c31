import ../cellars/stairs { Depth, cellar_at }
import ../rules/geometry { side }
import ../rules/samples { board_with, two_crates }

test "round a room of 120 by 60, her trail is a rectangle of 114 by 54" {
  trail = Trail.round(board_with(two_crates(), []).route())
  expect trail.length().is_near(336.0, 1e-6)
  expect trail.spot_at(0.0) == Vector { x: 60.0, y: 57.0 }
  expect trail.spot_at(999.0) == Vector { x: 60.0, y: 57.0 }

  up_the_east_wall = trail.pose_at(67.0)
  expect up_the_east_wall.spot.distance(Vector { x: 117.0, y: 47.0 }) < 1e-6
  expect up_the_east_wall.degrees.is_near(-90.0, 1e-6)
  expect not trail.has_reached(side(120, 60, 120, 0), 83.9)
  expect trail.has_reached(side(120, 60, 120, 0), 84.1)
}

test "she keeps a feeler's length from a slat as she rounds its ends" {
  slat = side(20, 20, 50, 40)
  trail = Trail.round([slat, slat.flipped()])
  for pose in trail.poses_every(0.5) { expect 2.9 < pose.spot.distance_to_wall(slat) < 3.01 }
}

test "wherever twigs are allowed, her trail stays clear of every wall" (
  depth: Depth,
  choices: [(u8, u8); 10],
) {
  var played = board_with(cellar_at(depth), [])
  for (start, end) in choices {
    route = played.route()
    from = route[Int(start) % route.size].from
    targets = played.targets(from)
    if targets.is_empty() { continue }
    expect played.lay(Side { from, to: targets[Int(end) % targets.size] }) is none
  }

  for pose in Trail.round(played.route()).poses_every(2.0) {
    expect played.walls.sides.all(wall => pose.spot.distance_to_wall(wall) > 2.9)
  }
}
