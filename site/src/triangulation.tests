import ./point { origin }
import ./samples { honeycomb, slow_neighbors }

test "a spike in a honeycomb has six neighbors, and one at its edge has no ring" {
  points = honeycomb(250)
  expect rings_of(points).map(ring => ring.size) == [0, 0, 0, 6, 0, 0, 0]
  expect ring_around(points, 3) == [0, 1, 4, 6, 5, 2]
}

test "a spike that's alone, or in a straight line, has no ring" {
  expect ring_around([origin], 0) == []
  expect ring_around([origin, Point { x: 90, y: 0 }, Point { x: -90, y: 0 }], 0) == []
}

test "rings agree with the Voronoi cells of a shaken honeycomb" {
  points = honeycomb(900, jitter: 70, seed: each(0..20))
  var counts = Set<Int>()
  for spike, point in points {
    if point.squared_distance(origin) > 600 * 600 { continue }
    ring = ring_around(points, spike)
    expect ring.sorted() == slow_neighbors(points, spike)
    counts.add(ring.size)
  }

  // The shaking has to be hard enough to change some counts.
  expect counts.size > 1
}
