// Finds each spike's neighbors in the Delaunay triangulation, in which no spike lies inside the
// circle through the corners of a triangle.
import ./point { Point, clearance, spacing, turn }

// A spike this far away is never taken for a neighbor, which saves most of the work.
const reach = 2 * spacing

// The neighbors of a spike in order round it, starting from the nearest. It's empty if they don't
// surround the spike, as happens at the edge of the field.
pub fn neighbors_around(points: [Point], spike: Int) -> List<Int> {
  center = points[spike]
  var nearby = List<Int>()
  for other, point in points {
    if other != spike and center.squared_distance(point) < reach * reach { nearby.push(other) }
  }

  // The nearest spike is always a neighbor.
  nearest = nearby.min_by(other => center.squared_distance(points[other])) else return []
  var around: List<Int> = [nearest]
  loop {
    next = next_neighbor(points, spike, around[around.size - 1], nearby) else return []
    if next == nearest { return around }
    if around.has(next) { return [] }
    around.push(next)
  }
}

// The third corner of the triangle that's on the left of the line from a spike to its neighbor.
fn next_neighbor(points: [Point], spike: Int, neighbor: Int, nearby: [Int]) -> Int? {
  (a, b) = (points[spike], points[neighbor])
  var best: Int? = none
  for other in nearby {
    if turn(a, b, points[other]) <= 0 { continue }
    if best is some(corner) and clearance(a, b, points[corner], points[other]) >= 0 { continue }
    best = other
  }

  best
}

pub fn all_neighbors(points: [Point]) -> List<List<Int>> {
  List.filled_by(points.size, spike => neighbors_around(points, spike))
}
