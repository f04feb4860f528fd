// Where a circular scratch glints.
//
// A scratch shines at the one place where it runs square to the light. On a circle, that's where
// the radius points at the candle, or straight away from it. A point below the plate is given the
// top of a circle, so that its glint follows the candle, as a thing behind a window follows the
// eye. A point above is given the bottom of one, and its glint moves the other way.
//
// The candle is treated as far off, so that its bearing is the same from every part of the plate.
import ./geometry { Vector }

// The candle moves this many degrees to either side of the top of the plate.
pub const max_bearing = 40

// The candle's bearing to the nearest degree, clockwise from the top of the plate.
pub type Notch = Int where -max_bearing <= it <= max_bearing

// How far a glint has slid from its point, for each unit of the point's depth.
pub fn slide(bearing: F64) -> Vector {
  angle = bearing.to_radians()
  Vector { x: -angle.sin(), y: angle.cos() - 1.0 }
}

const slides = List.filled_by(2 * max_bearing + 1, i => slide(F64(i - max_bearing)))

pub fn slide_at(notch: Notch) -> Vector { slides[notch + max_bearing] }
