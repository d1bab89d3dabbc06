// A place on a plate. The unit is a pixel of the plate's photo, which is a tenth of a millimeter.
pub data Point { x: F64, y: F64 }

pub fn Point.squared_distance(self, other: Point) -> F64 {
  (@x - other.x) * (@x - other.x) + (@y - other.y) * (@y - other.y)
}

pub fn Point.distance(self, other: Point) -> F64 { @squared_distance(other).sqrt() }

// The point that's `distance` away, at an angle in radians.
pub fn Point.moved(self, angle: F64, distance: F64) -> Point {
  Point { x: @x + distance * angle.cos(), y: @y + distance * angle.sin() }
}

pub fn Point.angle_to(self, other: Point) -> F64 { (other.y - @y).atan2(other.x - @x) }
