// Steps with a mouse or a finger, at places on the cellar's floor.
import test_tabs { BrowserTab, css }

pub type Pointer = mouse | finger

// An x and a y, as a peg's label gives them.
pub type Place = (F64, F64)

// The picture is 176 by 116, with a margin of 8. When it stands on end, the south wall is on the
// left.
fn pixel_at(tab: BrowserTab, place: Place) -> (F64, F64) {
  stage = tab.bounding_box(css(".stage"))
  scale = max(stage.width, stage.height) / 176.0
  (across, down) = ((place.0 + 8.0) * scale, (place.1 + 8.0) * scale)
  if stage.height > stage.width { (116.0 * scale - down, across) } else { (across, down) }
}

pub fn move_to(tab: BrowserTab, place: Place, pointer: Pointer = :mouse) {
  (x, y) = pixel_at(tab, place)
  match pointer {
    :mouse => tab.point_at(css(".stage"), x, y)
    :finger => tab.finger_move(css(".stage"), x, y)
  }
}

pub fn press_at(tab: BrowserTab, place: Place, pointer: Pointer = :mouse) {
  (x, y) = pixel_at(tab, place)
  press_pixel(tab, css(".stage"), x, y, pointer)
}

// Presses at a pixel of any element, counted from its top left corner.
pub fn press_pixel(tab: BrowserTab, target: Str, x: F64, y: F64, pointer: Pointer) {
  match pointer {
    :mouse => {
      tab.point_at(target, x, y)
      tab.pointer_down()
    }
    :finger => tab.finger_down(target, x, y)
  }
}

pub fn release(tab: BrowserTab, pointer: Pointer = :mouse) {
  match pointer {
    :mouse => tab.pointer_up()
    :finger => tab.finger_up()
  }
}

pub fn drag(tab: BrowserTab, from: Place, to: Place, pointer: Pointer = :mouse) {
  press_at(tab, from, pointer)
  move_to(tab, to, pointer)
  release(tab, pointer)
}

pub fn tap(tab: BrowserTab, place: Place, pointer: Pointer = :mouse) {
  drag(tab, place, place, pointer)
}
