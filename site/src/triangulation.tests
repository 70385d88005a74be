import ./point { origin }
import ./samples { honeycomb, slow_neighbors }

test "a spike in a honeycomb has six neighbors, and one at its edge is given none" {
  points = honeycomb(250)
  expect all_neighbors(points).map(around => around.size) == [0, 0, 0, 6, 0, 0, 0]
  expect neighbors_around(points, 3) == [0, 1, 4, 6, 5, 2]
}

test "a spike that's alone, or in a straight line, is given no neighbors" {
  expect neighbors_around([origin], 0) == []
  expect neighbors_around([origin, Point { x: 90, y: 0 }, Point { x: -90, y: 0 }], 0) == []
}

test "neighbors agree with the Voronoi cells of a shaken honeycomb" {
  points = honeycomb(900, jitter: 70, seed: each(0..20))
  var counts = Set<Int>()
  for spike, point in points {
    if point.squared_distance(origin) > 600 * 600 { continue }
    around = neighbors_around(points, spike)
    expect around.sorted() == slow_neighbors(points, spike)
    counts.add(around.size)
  }

  // The shaking has to be hard enough to change some counts.
  expect counts.size > 1
}
