import ./samples { slow_neighbors }

test "the targets are the inner spikes that have five or seven Voronoi neighbors" {
  field = grow(Dish.all[each(0..8)], each(0..3))
  for spike in 0..field.mesh.points.size {
    if field.mesh.is_rim(spike) {
      expect field.flaw_at(spike) is none
      continue
    }

    neighbors = slow_neighbors(field.mesh.points, spike)
    expect field.mesh.neighbors[spike].sorted() == neighbors
    expect (field.flaw_at(spike) is not none) == (neighbors.size is 5 | 7)
  }
}

test "any seed grows a field whose spikes are in the dish, and far enough apart to tap" (
  dish: Dish,
  seed: Int,
) {
  set_time_limit(120s)
  spikes = grow(dish, seed).mesh.points.map(point => Vector.of(point))
  for i, spike in spikes {
    expect spike.length() < dish.radius + 0.01
    expect spikes[..i].all(other => other.distance(spike) > 0.55)
  }
}

test "a seed repeats its field, and another seed doesn't" {
  expect grow(:pair, 5) == grow(:pair, 5)
  expect grow(:pair, 5).mesh.points != grow(:pair, 6).mesh.points
}

// At this rate, a thousand failures in a row will never be seen.
test "at least a tenth of the tries at each dish succeed" {
  dish = Dish.all[each(0..8)]
  var rng = random.new(7), successes = 0
  for _ in 0..40 {
    if try_to_grow(dish, edit rng) is not none { successes += 1 }
  }

  expect successes >= 4
}

// The middle value of how far the lines between neighbors are from one spacing long.
fn unevenness(field: Field) -> F64 {
  spikes = field.mesh.points.map(point => Vector.of(point))
  var errors = List<F64>()
  for spike, neighbors in field.mesh.neighbors {
    for other in neighbors {
      errors.push((spikes[spike].distance(spikes[other]) - 1.0).abs())
    }
  }

  errors.sorted_by(error => error)[errors.size / 2]
}

test "later dishes have jitter" {
  seed = each(0..3)
  expect unevenness(grow(:first, seed)) < 0.025
  expect unevenness(grow(:tremor, seed)) > 0.05
}

test "no flaw touches another, so it's plain which five goes with which seven" {
  field = grow(each(Dish.island, Dish.tremor, Dish.night), each(0..10))
  for i, flaw in field.flaws {
    for neighbor in field.mesh.neighbors[flaw.five] + field.mesh.neighbors[flaw.seven] {
      expect (field.flaw_at(neighbor) else i) == i
    }
  }
}

test "the rim is the outer 1.25 spacings of the dish, and has spikes all the way round" {
  dish = Dish.all[each(0..8)]
  mesh = grow(dish, each(0..3)).mesh
  expect F64(mesh.inner_radius).is_near(dish.radius * 200.0 - 250.0, 0.01)
  rim = mesh.spikes()
    .filter(spike => mesh.is_rim(spike))
    .map(spike => Vector.of(mesh.points[spike]))
  for step in 0..24 {
    place = Vector.at_angle(F64(step) * tau / 24.0) * (dish.radius - 0.625)
    expect rim.any(spike => spike.distance(place) < 0.9)
  }
}
