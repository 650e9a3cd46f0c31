// The text of SVG attributes.
import ../rules/geometry { Point, Side }
import ../rules/vector { Vector, heading, middle }

// Every drawing of a cellar shows the floor, and a margin of masonry round it.
pub const margin = 8.0
pub const width = 160.0 + 2.0 * margin
pub const height = 100.0 + 2.0 * margin
pub const view_box = "{-margin} {-margin} {width} {height}"

pub fn pair(spot: Vector) -> Text { "{spot.x.to_fixed(2)},{spot.y.to_fixed(2)}" }
pub fn line(spots: [Vector]) -> Text { spots.map(pair).join(" ") }

pub fn polygon(corners: [Point]) -> Text {
  corners.map(corner => "{corner.x},{corner.y}").join(" ")
}

pub fn moved(spot: Vector) -> Text { "translate({pair(spot)})" }
pub fn placed(spot: Vector, degrees: F64) -> Text { "{moved(spot)} rotate({degrees.to_fixed(1)})" }

// Puts the origin at the middle of a side, with x along it. The open floor is at negative y.
pub fn on_side(side: Side) -> Text { placed(middle(side), heading(side).angle().to_degrees()) }
