// Where a spike stands. Positions are whole numbers, so that nothing which decides a neighbor count
// is ever rounded. The origin is the middle of the dish.

// The usual distance between neighboring spikes.
pub const spacing = 200

// The range is wide enough for any dish, and keeps the sums below within JavaScript's exact
// numbers.
pub type Coordinate = Int where -2500 <= it <= 2500

pub data Point { x: Coordinate, y: Coordinate }

pub const origin = Point { x: 0, y: 0 }

pub fn Point.squared_distance(self, other: Point) -> Int {
  (@x - other.x) * (@x - other.x) + (@y - other.y) * (@y - other.y)
}

// Twice the area of a triangle. It's positive if the corners go round from the x axis toward the y
// axis, which is called a left turn here.
pub fn turn(a: Point, b: Point, c: Point) -> Int {
  (b.x - a.x) * (c.y - a.y) - (b.y - a.y) * (c.x - a.x)
}

// If a, b and c make a left turn, this is positive for a point outside the circle through them,
// zero for one on it, and negative for one inside it.
pub fn clearance(a: Point, b: Point, c: Point, point: Point) -> Int {
  a.squared_distance(point) * turn(point, c, b)
    + b.squared_distance(point) * turn(point, a, c)
    + c.squared_distance(point) * turn(point, b, a)
}

// The squared distance to the place (x / scale, y / scale), in units that are `scale` times finer.
spec fn distance_to(point: Point, x: Int, y: Int, scale: Int) -> Int {
  (scale * point.x - x) * (scale * point.x - x) + (scale * point.y - y) * (scale * point.y - y)
}

// The rule about neighbors is stated with `clearance`, so this shows that it means what it says. If
// a place is equally far from three corners, the points with clearance are those further from it.
pub proof fn clearance_is_outside(
  a: Point,
  b: Point,
  c: Point,
  d: Point,
  x: Int,
  y: Int,
  scale: Int,
) {
  require scale > 0 and turn(a, b, c) > 0
  require distance_to(a, x, y, scale) == distance_to(b, x, y, scale)
  require distance_to(a, x, y, scale) == distance_to(c, x, y, scale)
  claim (clearance(a, b, c, d) > 0) == (distance_to(d, x, y, scale) > distance_to(a, x, y, scale))

  radius = distance_to(a, x, y, scale)
  signs_agree(
    scale * scale,
    clearance(a, b, c, d),
    distance_to(d, x, y, scale) - radius,
    turn(a, b, c),
  )
}

proof fn signs_agree(a: Int, b: Int, c: Int, d: Int) {
  require a > 0, d > 0, a * b == c * d
  claim (b > 0) == (c > 0)
}
