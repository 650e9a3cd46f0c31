// The first half of a double click may close a dialog, and leave the second to land on the cellar.
// Stet keeps that half from the buttons, and this keeps it from the cellar.
import ../rules/vector { Vector }

// A double tap's halves are at most this far apart, in milliseconds and in pixels.
const longest_gap = 500.0
const finger_drift = 40.0
const mouse_drift = 4.0

data Click { pixel: Vector, time: F64, drift: F64 }

// The last click on a dialog, until the player clicks afresh on the cellar.
var last: Click? = none

fn pixel_of(event: PointerEvent) -> Vector { Vector { x: event.client_x, y: event.client_y } }

// The page calls this for each click while a dialog is open.
pub fn remember_click(event: PointerEvent) {
  drift = if event.touch or event.pen { finger_drift } else { mouse_drift }
  @last = Click { pixel: pixel_of(event), time: event.time_stamp, drift }
}

fn Click.is_continued_by(self, event: PointerEvent) -> Bool {
  is_soon = event.time_stamp - @time <= longest_gap
  is_near = pixel_of(event).distance(@pixel) <= @drift
  event.click_count > 1 or (is_soon and is_near)
}

fn is_for_dialog(event: PointerEvent) -> Bool {
  @last is some(click) and click.is_continued_by(event)
}

// A div that doesn't pass on the rest of a dialog's double click. The system's own count of clicks
// allows for a slow one, but it only comes with the mousedown that follows a pointerdown. So a
// press that has been passed on may have to be taken back.
pub view DialogGuard(children: view(), on.press: PointerEvent, on.take_back, ...div) {
  fn check_count(event: PointerEvent) {
    if is_for_dialog(event) {
      on.take_back()

      // Nor may it take the focus.
      event.prevent_default()
    } else if event.click_count == 1 {
      @last = none
    }
  }

  <div
    on.pointerdown={if not is_for_dialog(event) { on.press(event) }}
    on.mousedown={check_count(event)}
    ...
  >
    children()
  </div>
}
