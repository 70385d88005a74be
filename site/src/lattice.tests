import ./field { Field }
import ./mesh { Mesh }

fn field_of(spikes: [Vector]) -> Field {
  mesh = Mesh.of(spikes.filter_map(spike => spike.to_point()), 900) else panic("unsteady")
  Field.of(mesh) else panic("unpaired")
}

// How far the most stretched or squashed line between neighbors is from one spacing.
fn worst_strain(spikes: [Vector]) -> F64 {
  strains = springs_of(spikes).map(((a, b)) => (spikes[a].distance(spikes[b]) - 1.0).abs())
  strains.max_by(strain => strain) else panic("no springs")
}

test "with no faults, the honeycomb is perfect" {
  spikes = Plan { faults: [] }.lay_out(6.2)
  expect spikes.size == 139
  expect worst_strain(spikes) < 0.03
  expect field_of(spikes).flaws.is_empty()
}

test "a fault becomes one flaw, where it was buried" {
  place = Vector { x: 1.3, y: -0.8 }
  var spikes = Plan { faults: [Fault { place, step: step_toward(each(0..6)) }] }.lay_out(6.5)
  relax(edit spikes)
  field = field_of(spikes)
  expect field.flaws.size == 1
  expect spikes[field.flaws[0].five].distance(place) < 1.3
}

test "relaxing evens out the spacing" {
  fault = Fault { place: Vector { x: 1.3, y: -0.8 }, step: step_toward(each(0..6)) }
  var spikes = Plan { faults: [fault] }.lay_out(6.5)
  before = worst_strain(spikes)
  relax(edit spikes)
  expect worst_strain(spikes) < min(before, 0.22)
}
