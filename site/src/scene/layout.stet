// Where things are in the picture. Its middle is at x = 0, and y runs down from the top.

pub const height = 640.0
pub const horizon = 440.0
pub const building_line = 505.0
pub const lot_width = 730.0

// A building is drawn round the middle of its doorstep, so these heights are above that.
pub const sign_width = 416.0
pub const sign_height = 108.0
pub const sign_middle = 158.0

// The scenery runs well past both ends of the strip, to fill the widest window.
pub const west_end = -2800
pub const east_end = 9400

pub fn lot_x(lot: Int) -> F64 { F64(lot) * lot_width }
