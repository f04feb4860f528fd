// Places on the plate. Every length in the rules is in tenths of a millimeter, and y points down.
import json { Json }

pub const per_mm = 10
pub const plate_width = 1600
pub const plate_height = 1200

// A place that's on the plate. These are whole numbers, so that rules about them are exact.
pub data Point is Json { x: Int, y: Int } where 0 <= x <= plate_width and 0 <= y <= plate_height

// A place or a movement that may have fractions, and may be off the plate.
pub data Vector { x: F64 = 0.0, y: F64 = 0.0 }
pub Vector is vector

pub fn Point.vector(self) -> Vector { Vector { x: F64(@x), y: F64(@y) } }

pub fn Vector.length(self) -> F64 { (@x * @x + @y * @y).sqrt() }
pub fn Vector.dot(self, other: Vector) -> F64 { @x * other.x + @y * other.y }
pub fn Vector.cross(self, other: Vector) -> F64 { @x * other.y - @y * other.x }

pub fn Vector.is_on_plate(self) -> Bool {
  0.0 <= @x <= F64(plate_width) and 0.0 <= @y <= F64(plate_height)
}

pub fn Vector.nearest_point(self) -> Point {
  Point {
    x: @x.round().to_int_clamped(0, plate_width),
    y: @y.round().to_int_clamped(0, plate_height),
  }
}

pub fn Vector.nearest_on_segment(self, from: Vector, to: Vector) -> Vector {
  along = to - from
  if along.length() == 0.0 { return from }
  from + along * ((self - from).dot(along) / along.dot(along)).clamp(0.0, 1.0)
}

pub fn Vector.distance_to_segment(self, from: Vector, to: Vector) -> F64 {
  (self - @nearest_on_segment(from, to)).length()
}

pub fn Vector.distance_to_path(self, path: [Vector]) -> F64 {
  var distance = (self - path[0]).length()
  for i in 1..path.size {
    distance = min(distance, @distance_to_segment(path[i - 1], path[i]))
  }

  distance
}

// How far apart two parallel lines have to be to hold these places, at the best angle. At that
// angle, one of the lines runs along a side of their hull.
pub fn least_width(places: [Vector]) -> F64 {
  in_order = places.sorted_by(place => (place.x, place.y))
  hull = half_hull(in_order) + half_hull(in_order.reversed())
  var least: F64? = none
  for i in 1..hull.size {
    side = hull[i] - hull[i - 1]
    if side.length() == 0.0 { continue }
    var width = 0.0
    for place in hull {
      width = max(width, side.cross(place - hull[i]).abs() / side.length())
    }

    least = min(width, least else width)
  }

  // Places that are all the same have no sides.
  least else 0.0
}

// A string that's pulled tight round one side of some places, which are in order across the plate.
fn half_hull(places: [Vector]) -> List<Vector> {
  var hull = List<Vector>()
  for place in places {
    while hull is [.., before, last] and (last - before).cross(place - last) <= 0.0 {
      _ = hull.pop()
    }

    hull.push(place)
  }

  hull
}

// The smallest upright rectangle that holds some points.
pub data Bounds { left: Int, top: Int, right: Int, bottom: Int }

pub fn Bounds.around(points: [Point]) -> Bounds {
  require points.size > 0

  // It touches a point on each side.
  claim points.any(it => it.x == result.left) and points.any(it => it.x == result.right)
  claim points.any(it => it.y == result.top) and points.any(it => it.y == result.bottom)

  var bounds = Bounds { left: plate_width, top: plate_height, right: 0, bottom: 0 }
  for i, point in points {
    invariant if i == 0 {
      bounds == Bounds { left: plate_width, top: plate_height, right: 0, bottom: 0 }
    } else {
      points.any(it => it.x == bounds.left)
        and points.any(it => it.x == bounds.right)
        and points.any(it => it.y == bounds.top)
        and points.any(it => it.y == bounds.bottom)
    }

    bounds.left = min(bounds.left, point.x)
    bounds.top = min(bounds.top, point.y)
    bounds.right = max(bounds.right, point.x)
    bounds.bottom = max(bounds.bottom, point.y)
  }

  bounds
}

pub fn Bounds.middle(self) -> Vector {
  Vector { x: F64(@left + @right) / 2.0, y: F64(@top + @bottom) / 2.0 }
}

// A length as a number of millimeters, such as "12" or "7.5".
pub fn in_mm(length: Int) -> Text {
  (F64(length) / F64(per_mm)).to_fixed(if length % per_mm == 0 { 0 } else { 1 })
}
