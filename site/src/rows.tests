import ./dish { Dish }
import ./growth { grow }

fn places(mesh: Mesh, row: [Int]) -> List<Vector> {
  row.map(spike => Vector.of(mesh.points[spike]))
}

fn is_smooth(row: [Vector]) -> Bool {
  for i in 2..row.size {
    (before, after) = (row[i - 1] - row[i - 2], row[i] - row[i - 1])
    if after.length() > 1.6 or (after / before).angle().abs() > 0.8 { return false }
  }

  true
}

test "the extra row runs through sixes to its five, between two rows that carry on" {
  field = grow(Dish.all[each(0..8)], each(0..5))
  mesh = field.mesh
  for flaw in field.flaws {
    row = extra_row(field, flaw)
    expect row.spikes.last() == flaw.five
    expect mesh.neighbor_count(row.spikes[0]) != 6
    for i in 1..row.spikes.size {
      expect mesh.neighbors[row.spikes[i]].has(row.spikes[i - 1])
      expect i == row.spikes.size - 1 or mesh.neighbor_count(row.spikes[i]) == 6
    }

    expect is_smooth(places(mesh, row.spikes))
    for side in row.flanks {
      expect is_smooth(places(mesh, side))
      expect side.count(spike => mesh.neighbors[flaw.five].has(spike)) == 2
    }
  }
}

test "past a lone flaw, the rows on either side of the extra one are neighbors" {
  field = grow(:first, each(0..10))
  flaw = field.flaws[0]
  row = extra_row(field, flaw)
  (near, far) = (row.flanks[0], row.flanks[1])
  seven_at = near.find(flaw.seven) else panic("the near flank misses the seven")
  expect field.mesh.is_rim(row.spikes[0])
  for i, spike in near {
    expect not row.spikes.has(spike) and not far.has(spike)
    touches_far = field.mesh.neighbors[spike].any(neighbor => far.has(neighbor))
    if i < seven_at { expect not touches_far }
    if seven_at <= i <= seven_at + 1 and not field.mesh.is_rim(spike) { expect touches_far }
  }
}

test "a hint's row is the extra row, less a first spike that's another flaw's five or seven" {
  var counts = Set<Int>()
  for (dish, seed) in [(Dish.wide, 29), (:wide, 56), (:shiver, 192), (:tremor, 11), (:night, 0)] {
    field = grow(dish, seed)
    for flaw in field.flaws {
      row = extra_row(field, flaw).spikes
      count = field.mesh.neighbor_count(row[0])
      counts.add(count)
      expect hinted_row(field, flaw) == row[(if count == 0 { 0 } else { 1 })..]
    }
  }

  expect counts.has(0) and counts.has(5) and counts.has(7)
}

// The average alignment of the spikes that are between two distances from the middle.
fn alignment_between(mesh: Mesh, from: F64, to: F64) -> Vector {
  var sum = Vector {}
  for spike, point in mesh.points {
    if from <= Vector.of(point).length() < to { sum += alignment(mesh, spike) }
  }

  sum
}

test "the island is turned against its surroundings" {
  mesh = grow(:island, each(0..5)).mesh
  turned = alignment_between(mesh, 0.0, 2.0) / alignment_between(mesh, 5.0, 7.0)
  expect turned.angle().abs().to_degrees() / 6.0 > 10.0
}

test "a dish with seams has large patches whose alignments differ" {
  mesh = grow(each(Dish.seam, Dish.night), each(0..5)).mesh
  whole = alignment_between(mesh, 0.0, 9.0)
  turns = mesh.spikes()
    .filter(spike => mesh.neighbor_count(spike) == 6)
    .map(spike => (alignment(mesh, spike) / whole).angle().to_degrees() / 6.0)
  expect turns.count(turn => turn > 4.0) > 25 and turns.count(turn => turn < -4.0) > 25
}

test "of the two rows that end at a five, it follows one from the rim, and else the longer" {
  var against_length = 0, by_length = 0
  for seed in 0..12 {
    field = grow(:tremor, seed)
    for flaw in field.flaws {
      both = [1, -1].map(way => row_toward(field.mesh, flaw, way).spikes)
      from_rim = both.filter(row => field.mesh.is_rim(row[0]))
      chosen = extra_row(field, flaw).spikes
      expect both.has(chosen) and both[0] != both[1]
      if from_rim.size == 1 {
        expect chosen == from_rim[0]
        if both.any(row => row.size > chosen.size) { against_length += 1 }
      } else {
        expect both.all(row => row.size <= chosen.size)
        if both[0].size != both[1].size { by_length += 1 }
      }
    }
  }

  expect against_length > 0 and by_length > 0
}
