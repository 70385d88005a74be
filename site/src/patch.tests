import ./dish { Dish }
import ./growth { grow }

test "a patch has seven spikes whatever the count, and round a six they're it and its neighbors" {
  set_time_limit(120s)
  mesh = grow(Dish.all[each(0..8)], each(0..4)).mesh
  for spike in mesh.spikes().filter(spike => not mesh.is_rim(spike)) {
    (patch, neighbors) = (patch_of(mesh.points, spike), mesh.neighbors[spike])
    expect Set.of(patch).size == 7 and patch.has(spike)
    expect neighbors.count(neighbor => patch.has(neighbor)) == min(6, neighbors.size)
  }
}

test "of two spikes that are equally near, the one with the lower number gets the last place" {
  points = [0, 400, 100, -100, 200, -200, 300, -400].map(x => Point { x, y: 0 })
  expect patch_of(points, 0).sorted() == [0, 1, 2, 3, 4, 5, 6]
}
