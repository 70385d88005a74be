import random
import ./samples { honeycomb, slow_neighbors }

test "only the spikes inside the rim have neighbors" {
  mesh = Mesh.of(honeycomb(450), 250) else panic("refused")
  expect mesh.points.size == 19
  expect mesh.neighbors.count(around => around.size == 6) == 7
  expect mesh.neighbors.count(around => around.is_empty()) == 12
  expect mesh.is_rim(0) and not mesh.is_rim(9)
}

test "a mesh is refused if a spike inside the rim isn't surrounded" {
  expect Mesh.of(honeycomb(450), 450) is none
}

test "a mesh is refused if two spikes are in one place" {
  expect Mesh.of(honeycomb(450) + [origin], 250) is none
}

test "a grid of squares is refused, since a nudge would pick each one's diagonal" {
  points = List.filled_by(25, i => {
    (column, row) = (i % 5 - 2, i / 5 - 2)
    Point { x: column * 200 + row * 4, y: row * 200 }
  })

  expect slow_neighbors(points, 12).size == 6
  expect Mesh.of(points, 100) is none
}

test "in a mesh that's accepted, nudges leave the Voronoi neighbors as they were" {
  var rng = random.new(1), accepted = 0
  for seed in 0..60 {
    mesh = Mesh.of(honeycomb(650, jitter: 36, seed: seed), 380) else continue
    accepted += 1
    for _ in 0..10 {
      moved = List.filled_by(mesh.points.size, i => Point {
        x: mesh.points[i].x + if rng.chance(0.5) { 6 } else { -6 },
        y: mesh.points[i].y + if rng.chance(0.5) { 6 } else { -6 },
      })

      for spike, around in mesh.neighbors {
        if not mesh.is_rim(spike) { expect around.sorted() == slow_neighbors(moved, spike) }
      }
    }
  }

  // The jitter is near the limit, so that some meshes only just pass.
  expect 5 < accepted < 55
}

test "a spike that's exactly on the line is inside the rim" {
  expect Mesh.of(honeycomb(450), 200)?.is_rim(10) == some(false)
  expect Mesh.of(honeycomb(450), 199)?.is_rim(10) == some(true)
}
