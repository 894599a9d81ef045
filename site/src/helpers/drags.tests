// Dragging on the workshop's picture. Places are in meters, across and down.
import test_tabs { BrowserTab, css }

pub const picture = css(".blueprint")

pub type Hand = mouse | finger

pub fn move_to(tab: BrowserTab, hand: Hand, to: (F64, F64)) {
  (x, y) = in_units(to)
  if hand == :mouse { tab.point_at(picture, x, y) } else { tab.finger_move(picture, x, y) }
}

// Presses at one place and moves to another, without letting go.
pub fn begin_drag(tab: BrowserTab, hand: Hand, from: (F64, F64), to: (F64, F64)) {
  (x, y) = in_units(from)
  if hand == :mouse {
    tab.point_at(picture, x, y)
    tab.pointer_down()
  } else {
    tab.finger_down(picture, x, y)
  }

  move_to(tab, hand, to)
}

pub fn drag(tab: BrowserTab, hand: Hand, from: (F64, F64), to: (F64, F64)) {
  begin_drag(tab, hand, from, to)
  if hand == :mouse { tab.pointer_up() } else { tab.finger_up() }
}

// The picture's own units are tenths of a meter.
fn in_units(place: (F64, F64)) -> (F64, F64) { (place.0 * 10.0, place.1 * 10.0) }
