// The first half of a double click may close a dialog, and leave the second to land on the cellar.
// Stet keeps that half from the buttons, but the cellar has to ask here.
import ../rules/vector { Vector }

// A double tap's halves are at most this far apart, in milliseconds and in pixels.
const longest_gap = 500.0
const finger_drift = 40.0
const mouse_drift = 4.0

data Click { pixel: Vector, time: F64, drift: F64 }

// The last click on a dialog, until the player clicks afresh on the cellar.
var last: Click? = none

fn pixel_of(event: PointerEvent) -> Vector { Vector { x: event.client_x, y: event.client_y } }

pub fn remember(event: PointerEvent) {
  drift = if event.touch or event.pen { finger_drift } else { mouse_drift }
  @last = Click { pixel: pixel_of(event), time: event.time_stamp, drift }
}

// Whether a press carries on from a click on a dialog. Only a mousedown has the system's own count,
// which allows for a player whose double click is slower.
pub fn is_continued_by(event: PointerEvent) -> Bool {
  click = @last else return false
  is_soon = event.time_stamp - click.time <= longest_gap
  is_near = pixel_of(event).distance(click.pixel) <= click.drift
  if event.click_count > 1 or (is_soon and is_near) { return true }
  if event.click_count == 1 { @last = none }
  false
}
