// Fields, patterns of spikes and a slow way to find neighbors, for the other tests to share.
import random
import ./growth { grow }
import ./point { Point, origin, spacing }

// Most tests that name spikes play field A, which is dish 3's field 29. Its flaws, each with its
// five first, are 58 and 43, 79 and 84, 93 and 101, and 154 and 144. Spikes 67, 100, 103, 104, 118,
// 119 and 132 are inner sixes, and 0 is on the rim.
pub const field_a = grow(:wide, 29)

test "field A is as it's described" {
  expect field_a.flaws.map(flaw => (flaw.five, flaw.seven))
    == [(58, 43), (79, 84), (93, 101), (154, 144)]
  expect [67, 100, 103, 104, 118, 119, 132].all(spike => field_a.mesh.neighbor_count(spike) == 6)
  expect field_a.mesh.is_rim(0)
}

// A flawless honeycomb of the given radius, with each spike moved by up to `jitter` each way.
pub fn honeycomb(radius: Int, jitter: Int = 0, seed: Int = 0) -> List<Point> {
  var rng = random.new(seed), points = List<Point>()
  for row in -10..=10 {
    for column in -11..=11 {
      point = Point { x: column * spacing + row.floor_mod(2) * spacing / 2, y: row * 173 }
      if point.squared_distance(origin) > radius * radius { continue }
      x = point.x + rng.between(-jitter, jitter)
      y = point.y + rng.between(-jitter, jitter)
      points.push(Point { x, y })
    }
  }

  points
}

// The spikes whose Voronoi cells share a wall with this one's. It shares no code with the
// triangulation. It slides along the line that's halfway to each other spike, and sees whether some
// stretch of that line is nearer to those two than to all the rest.
pub fn slow_neighbors(points: [Point], spike: Int) -> List<Int> {
  var found = List<Int>()
  for other in 0..points.size {
    if other != spike and shares_wall(points, spike, other) { found.push(other) }
  }

  found
}

fn shares_wall(points: [Point], spike: Int, other: Int) -> Bool {
  here = points[spike]
  (ux, uy) = (F64(points[other].x - here.x), F64(points[other].y - here.y))
  var from = -F64.infinity(), to = F64.infinity()
  for third, point in points {
    if third == spike or third == other { continue }
    (vx, vy) = (F64(point.x - here.x), F64(point.y - here.y))
    slope = ux * vy - uy * vx
    room = vx * vx + vy * vy - ux * vx - uy * vy
    if slope > 0.0 { to = min(to, room / slope) }
    if slope < 0.0 { from = max(from, room / slope) }
    if from >= to or (slope == 0.0 and room < 0.0) { return false }
  }

  true
}

// The smallest flaw. Spike 0 has five neighbors, spike 1 has seven, and the rest surround them.
pub fn lone_flaw() -> List<Point> {
  var points: List<Point> = [Point { x: -90, y: 0 }, Point { x: 90, y: 0 }]
  for (x, y) in [(-236, 106), (-34, 171), (140, 215), (290, 96)] {
    points.extend([Point { x, y }, Point { x, y: -y }])
  }

  points
}
