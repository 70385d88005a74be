import math
import ./growth { grow }

test "a spike is chosen by its tip or its body, and nothing is chosen off the liquid" {
  mesh = grow(each(Dish.first, Dish.tremor, Dish.night), 2).mesh
  for spike in mesh.spikes() {
    expect spike_at(mesh, tip_of(mesh, spike)) == spike
    expect spike_at(mesh, tip_of(mesh, spike) + Vector { y: 0.5 }) == spike
  }

  expect spike_at(mesh, Vector { x: 9.5 }) is none
}

test "the outermost spike can be tapped from 0.7 of a spacing away, but not from 0.8" {
  mesh = grow(each(Dish.first, Dish.night), 2).mesh
  outward = Vector { x: each(-1.0, 1.0) }
  spike = mesh.spikes().max_by(spike => tip_of(mesh, spike).dot(outward)) else panic("no spikes")
  body = tip_of(mesh, spike) + Vector { y: 0.24 }
  expect spike_at(mesh, body + outward * 0.7) == spike
  expect spike_at(mesh, body + outward * 0.8) is none
}

test "the arrow keys reach every spike inside the rim" {
  mesh = grow(Dish.all[each(0..8)], each(0..4)).mesh
  var reached: List<Int> = [middle_spike(mesh) else panic("no spikes")], next = 0
  while next < reached.size {
    for (x, y) in [(1.0, 0.0), (-1.0, 0.0), (0.0, 1.0), (0.0, -1.0)] {
      spike = spike_toward(mesh, reached[next], Vector { x, y })
      if not reached.has(spike) { reached.push(spike) }
    }

    next += 1
  }

  expect reached.sorted() == mesh.spikes().filter(spike => not mesh.is_rim(spike))
}

test "an arrow key leads to a nearby spike in its own direction" {
  mesh = grow(each(Dish.first, Dish.tremor), 2).mesh
  direction = Vector.at_angle(F64(each(0..4)) * math.tau / 4.0)
  for spike in mesh.spikes().filter(spike => tip_of(mesh, spike).length() < 2.0) {
    step = tip_of(mesh, spike_toward(mesh, spike, direction)) - tip_of(mesh, spike)
    expect step.length() < 1.5 and step.dot(direction) > 0.5 * step.length()
  }
}
