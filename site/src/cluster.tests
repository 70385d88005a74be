import ./dish { Dish }
import ./growth { grow }

test "a cluster has seven spikes whatever the count, and round a six they're it and its neighbors" {
  set_time_limit(120s)
  mesh = grow(Dish.all[each(0..8)], each(0..4)).mesh
  for spike in mesh.spikes().filter(spike => not mesh.is_rim(spike)) {
    (cluster, neighbors) = (cluster_of(mesh.points, spike), mesh.neighbors[spike])
    expect Set.of(cluster).size == 7 and cluster.has(spike)
    expect neighbors.count(neighbor => cluster.has(neighbor)) == min(6, neighbors.size)
  }
}

test "of two spikes that are equally near, the one with the lower number gets the last place" {
  points = [0, 400, 100, -100, 200, -200, 300, -400].map(x => Point { x, y: 0 })
  expect cluster_of(points, 0).sorted() == [0, 1, 2, 3, 4, 5, 6]
}
