// Decides whether a triangle would stay in the triangulation however the spikes were nudged. There
// are far too many nudges to try, so it bounds what they could do.
import ./bounds { Circle, Move, nudged_clearance, nudged_turn, rough_circle }
import ./point { Point, clearance, turn }

// How far the bounds allow for each spike to move along each axis.
pub const nudge = 6

// What a nudge may do: 6 units is 3% of the spacing, or about a pixel. This is the promise, so it
// has its own number, and the proofs fail if the bounds allow for less.
pub spec fn is_near(point: Point, moved: Point) -> Bool {
  (moved.x - point.x).abs() <= 6 and (moved.y - point.y).abs() <= 6
}

// Any of the spikes may have moved, or all of them, each in its own direction.
pub spec fn is_nudged(points: [Point], moved: [Point]) -> Bool {
  moved.size == points.size and every i in 0..points.size { is_near(points[i], moved[i]) }
}

// This is what it means for three spikes to be a triangle of the Delaunay triangulation.
pub spec fn is_triangle(points: [Point], a: Int, b: Int, c: Int) -> Bool {
  0 <= a < points.size
    and 0 <= b < points.size
    and 0 <= c < points.size
    and turn(points[a], points[b], points[c]) > 0
    and every i in 0..points.size {
      i == a or i == b or i == c or clearance(points[a], points[b], points[c], points[i]) > 0
    }
}

pub spec fn stays_triangle(points: [Point], a: Int, b: Int, c: Int) -> Bool {
  every moved: List<Point> {
    if is_nudged(points, moved) { is_triangle(moved, a, b, c) }
  }
}

// It errs on the safe side, so it may refuse a triangle that would only just survive.
pub fn is_steady_triangle(points: [Point], a: Int, b: Int, c: Int) -> Bool {
  require 0 <= a < points.size, 0 <= b < points.size, 0 <= c < points.size
  claim if result { stays_triangle(points, a, b, c) }

  if not stays_left(points[a], points[b], points[c]) { return false }
  circle = rough_circle(points[a], points[b], points[c])
  for i, point in points {
    invariant every moved: List<Point> {
      every j in 0..i {
        if is_nudged(points, moved) and j != a and j != b and j != c {
          clearance(moved[a], moved[b], moved[c], moved[j]) > 0
        }
      }
    }

    if i == a or i == b or i == c { continue }
    if not stays_clear(points[a], points[b], points[c], point, circle) { return false }
  }

  true
}

fn stays_left(a: Point, b: Point, c: Point) -> Bool {
  claim every a2: Point, b2: Point, c2: Point {
    if result and is_near(a, a2) and is_near(b, b2) and is_near(c, c2) { turn(a2, b2, c2) > 0 }
  } by {
    bounds.turn_is_covered(
      Move { from: a, to: a2 },
      Move { from: b, to: b2 },
      Move { from: c, to: c2 },
    )
  }

  nudged_turn(a, b, c).is_surely_positive()
}

fn stays_clear(a: Point, b: Point, c: Point, d: Point, circle: Circle) -> Bool {
  claim every a2: Point, b2: Point, c2: Point, d2: Point {
    if result and is_near(a, a2) and is_near(b, b2) and is_near(c, c2) and is_near(d, d2) {
      clearance(a2, b2, c2, d2) > 0
    }
  } by {
    bounds.clearance_is_covered(
      Move { from: a, to: a2 },
      Move { from: b, to: b2 },
      Move { from: c, to: c2 },
      Move { from: d, to: d2 },
      circle,
    )
  }

  nudged_clearance(a, b, c, d, circle).is_surely_positive()
}
