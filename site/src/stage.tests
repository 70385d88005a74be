import ./growth { grow }

test "a spike is chosen by its tip or its body, and nothing is chosen off the liquid" {
  mesh = grow(each(Dish.first, Dish.tremor, Dish.night), 2).mesh
  for spike in mesh.spikes() {
    expect spike_at(mesh, tip_of(mesh, spike)) == spike
    expect spike_at(mesh, tip_of(mesh, spike) + Vector { y: 0.5 }) == spike
  }

  expect spike_at(mesh, Vector { x: 9.5 }) is none
}
