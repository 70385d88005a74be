// Patterns of spikes, and a slow way to find neighbors, for the other tests to share.
import random
import ./point { Point, origin, spacing }

// A flawless honeycomb of the given radius, with each spike moved by up to `jitter` each way.
pub fn honeycomb(radius: Int, jitter: Int = 0, seed: Int = 0) -> List<Point> {
  var rng = random.new(seed), points = List<Point>()
  for row in -10..=10 {
    for column in -11..=11 {
      point = Point { x: column * spacing + row.floor_mod(2) * spacing / 2, y: row * 173 }
      if point.squared_distance(origin) > radius * radius { continue }
      x = point.x + rng.between(-jitter, jitter)
      y = point.y + rng.between(-jitter, jitter)
      points.push(Point { x, y })
    }
  }

  points
}

// The spikes whose Voronoi cells share a wall with this one's. It shares no code with the
// triangulation. It slides along the line that's halfway to each other spike, and sees whether some
// stretch of that line is nearer to those two than to all the rest.
pub fn slow_neighbors(points: [Point], spike: Int) -> List<Int> {
  var found = List<Int>()
  for other in 0..points.size {
    if other != spike and shares_wall(points, spike, other) { found.push(other) }
  }

  found
}

fn shares_wall(points: [Point], spike: Int, other: Int) -> Bool {
  here = points[spike]
  (ux, uy) = (F64(points[other].x - here.x), F64(points[other].y - here.y))
  var from = -F64.infinity(), to = F64.infinity()
  for third, point in points {
    if third == spike or third == other { continue }
    (vx, vy) = (F64(point.x - here.x), F64(point.y - here.y))
    slope = ux * vy - uy * vx
    room = vx * vx + vy * vy - ux * vx - uy * vy
    if slope > 0.0 { to = min(to, room / slope) }
    if slope < 0.0 { from = max(from, room / slope) }
    if from >= to or (slope == 0.0 and room < 0.0) { return false }
  }

  true
}

// The smallest flaw. Spike 0 has five neighbors, spike 1 has seven, and the rest surround them.
pub fn lone_flaw() -> List<Point> {
  var points: List<Point> = [Point { x: -90, y: 0 }, Point { x: 90, y: 0 }]
  for (x, y) in [(-236, 106), (-34, 171), (140, 215), (290, 96)] {
    points.extend([Point { x, y }, Point { x, y: -y }])
  }

  points
}
