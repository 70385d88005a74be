// Where a spike stands. Positions are whole numbers, so that nothing which decides a neighbor count
// is ever rounded. The origin is the middle of the dish.

// The usual distance between neighboring spikes.
pub const spacing = 200

// The range is wide enough for any dish, and keeps the sums below within JavaScript's exact
// numbers.
pub type Coordinate = Int where -2500 <= it <= 2500

pub data Point { x: Coordinate, y: Coordinate }

pub const origin = Point { x: 0, y: 0 }

pub fn Point.squared_distance(self, other: Point) -> Int {
  (@x - other.x) * (@x - other.x) + (@y - other.y) * (@y - other.y)
}

// Twice the area of a triangle. It's positive if the corners go round from the x axis toward the y
// axis, which is called a left turn here.
pub fn turn(a: Point, b: Point, c: Point) -> Int {
  (b.x - a.x) * (c.y - a.y) - (b.y - a.y) * (c.x - a.x)
}

// If a, b and c make a left turn, this is positive for a point outside the circle through them,
// zero for one on it, and negative for one inside it.
pub fn clearance(a: Point, b: Point, c: Point, point: Point) -> Int {
  a.squared_distance(point) * turn(point, c, b)
    + b.squared_distance(point) * turn(point, a, c)
    + c.squared_distance(point) * turn(point, b, a)
}
