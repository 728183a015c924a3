// Ways to point at the ticks and the edges, by mouse or by finger, which the page tests share.
import test_tabs { BrowserTab, css }

// A point that's a share of the way along a row of marks, and then `x` and `y` pixels further.
pub type Spot { row: Text, share: F64, x: F64 = 0.0, y: F64 }

// Where a tick at this percentage is.
pub fn on_track(place: Int) -> Spot {
  Spot { row: css("#tick-track"), share: F64(place) / 100.0, y: 50.0 }
}

// Where an edge at this frame is.
pub fn on_strip(frame: Int, frames: Int = 24) -> Spot {
  Spot { row: css("#strip"), share: F64(frame) / F64(frames), y: 14.0 }
}

pub fn Spot.shifted(self, right: F64, down: F64 = 0.0) -> Spot {
  Spot { ..self, x: @x + right, y: @y + down }
}

// In pixels from the row's left end.
pub fn Spot.left(self, tab: BrowserTab) -> F64 { @share * tab.bounding_box(@row).width + @x }

pub fn point_at(tab: BrowserTab, spot: Spot) { tab.point_at(spot.row, spot.left(tab), spot.y) }

pub fn press_at(tab: BrowserTab, spot: Spot) {
  point_at(tab, spot)
  tab.pointer_down()
}

// Leaves the mouse's button down.
pub fn start_drag(tab: BrowserTab, from: Spot, to: Spot) {
  press_at(tab, from)
  point_at(tab, to)
}

pub fn touch(tab: BrowserTab, spot: Spot, finger: Int = 1) {
  tab.finger_down(spot.row, spot.left(tab), spot.y, finger: finger)
}

pub fn slide(tab: BrowserTab, spot: Spot, finger: Int = 1) {
  tab.finger_move(spot.row, spot.left(tab), spot.y, finger: finger)
}
