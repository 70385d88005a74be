// Bounds on how far a nudge can change `turn` and `clearance`, with the proofs that they hold.
import ./estimate { Estimate, covers, product_is_covered }
import ./nudge { is_near, nudge }
import ./point { Coordinate, Point, clearance, turn }

pub data Circle { center: Point, squared_radius: u32 }

// The circle through three corners. Any circle gives a safe answer below, and the closer this one
// is, the fewer triangles are refused.
pub fn rough_circle(a: Point, b: Point, c: Point) -> Circle {
  (to_b, to_c) = (a.squared_distance(b), a.squared_distance(c))
  divisor = 2 * turn(a, b, c)
  x = a.x + (to_b * (c.y - a.y) - to_c * (b.y - a.y)) / divisor
  y = a.y + (to_c * (b.x - a.x) - to_b * (c.x - a.x)) / divisor
  center = Point { x: Coordinate.of(x) else a.x, y: Coordinate.of(y) else a.y }
  Circle { center, squared_radius: u32(center.squared_distance(a)) }
}

// A point's power is positive outside a circle, and zero on it.
fn power(point: Point, circle: Circle) -> Int {
  point.squared_distance(circle.center) - circle.squared_radius
}

fn nudged_power(point: Point, circle: Circle) -> Estimate {
  slack = 2 * nudge * (blocks_apart(point, circle.center) + nudge)
  Estimate { middle: power(point, circle), slack }
}

pub fn nudged_turn(a: Point, b: Point, c: Point) -> Estimate {
  perimeter = blocks_apart(a, b) + blocks_apart(b, c) + blocks_apart(c, a)
  Estimate { middle: turn(a, b, c), slack: nudge * (perimeter + 6 * nudge) }
}

fn blocks_apart(a: Point, b: Point) -> Int { (a.x - b.x).abs() + (a.y - b.y).abs() }

// This is `clearance`, written with powers. Those of the corners are near zero, which keeps the
// slack small.
pub fn nudged_clearance(a: Point, b: Point, c: Point, point: Point, circle: Circle) -> Estimate {
  nudged_power(point, circle)
    .times(nudged_turn(a, b, c))
    .minus(nudged_power(a, circle).times(nudged_turn(point, b, c)))
    .minus(nudged_power(b, circle).times(nudged_turn(point, c, a)))
    .minus(nudged_power(c, circle).times(nudged_turn(point, a, b)))
}

pub spec data Move { from: Point, to: Point }

pub spec fn is_small(move: Move) -> Bool { is_near(move.from, move.to) }

pub proof fn clearance_is_covered(a: Move, b: Move, c: Move, d: Move, circle: Circle) {
  require is_small(a), is_small(b), is_small(c), is_small(d)
  claim covers(
    nudged_clearance(a.from, b.from, c.from, d.from, circle),
    clearance(a.to, b.to, c.to, d.to),
  )

  term_is_covered(d, a, b, c, circle)
  term_is_covered(a, d, b, c, circle)
  term_is_covered(b, d, c, a, circle)
  term_is_covered(c, d, a, b, circle)
}

proof fn term_is_covered(point: Move, a: Move, b: Move, c: Move, circle: Circle) {
  require is_small(point), is_small(a), is_small(b), is_small(c)
  claim covers(
    nudged_power(point.from, circle).times(nudged_turn(a.from, b.from, c.from)),
    power(point.to, circle) * turn(a.to, b.to, c.to),
  )

  power_is_covered(point, circle)
  turn_is_covered(a, b, c)
  product_is_covered(
    nudged_power(point.from, circle),
    power(point.to, circle),
    nudged_turn(a.from, b.from, c.from),
    turn(a.to, b.to, c.to),
  )
}

proof fn power_is_covered(point: Move, circle: Circle) {
  require is_small(point)
  claim covers(nudged_power(point.from, circle), power(point.to, circle))

  square_changes_little(point.from.x - circle.center.x, point.to.x - circle.center.x)
  square_changes_little(point.from.y - circle.center.y, point.to.y - circle.center.y)
}

proof fn square_changes_little(from: Int, to: Int) {
  require (to - from).abs() <= nudge
  claim (to * to - from * from).abs() <= nudge * (2 * from.abs() + nudge)
}

// The corners are moved one at a time, since each then changes the area in proportion to its move.
pub proof fn turn_is_covered(a: Move, b: Move, c: Move) {
  require is_small(a), is_small(b), is_small(c)
  claim covers(nudged_turn(a.from, b.from, c.from), turn(a.to, b.to, c.to))

  corner_changes_little(a, b.from, c.from)
  corner_changes_little(b, c.from, a.to)
  corner_changes_little(c, a.to, b.to)
}

proof fn corner_changes_little(a: Move, b: Point, c: Point) {
  require is_small(a)
  claim (turn(a.to, b, c) - turn(a.from, b, c)).abs() <= nudge * blocks_apart(b, c)
}
