import ./point { Point, spacing }

// A position or a direction, measured in spacings. It doubles as a complex number.
pub data Vector { x: F64 = 0.0, y: F64 = 0.0 }
pub Vector is vector

pub fn Vector.at_angle(angle: F64) -> Vector { Vector { x: angle.cos(), y: angle.sin() } }

pub fn Vector.of(point: Point) -> Vector {
  Vector { x: F64(point.x), y: F64(point.y) } / F64(spacing)
}

// It's none for a place that's far outside any dish.
pub fn Vector.to_point(self) -> Point? {
  x = try (@x * F64(spacing)).round().to_int()
  y = try (@y * F64(spacing)).round().to_int()
  Point { x: try point.Coordinate.of(x), y: try point.Coordinate.of(y) }
}

pub fn Vector.dot(self, other: Vector) -> F64 { @x * other.x + @y * other.y }
pub fn Vector.length(self) -> F64 { @dot(self).sqrt() }
pub fn Vector.distance(self, other: Vector) -> F64 { (self - other).length() }
pub fn Vector.angle(self) -> F64 { @y.atan2(@x) }

pub fn Vector.limited_to(self, length: F64) -> Vector {
  if @length() <= length { self } else { self * (length / @length()) }
}

// These are `*`, `/` and the logarithm of complex numbers.
pub fn Vector.times(self, other: Vector) -> Vector {
  Vector { x: @x * other.x - @y * other.y, y: @x * other.y + @y * other.x }
}

pub fn Vector.over(self, other: Vector) -> Vector {
  self * Vector { x: other.x, y: -other.y } / other.dot(other)
}

pub fn Vector.ln(self) -> Vector { Vector { x: @length().ln(), y: @angle() } }
