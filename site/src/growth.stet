// Grows a dish's field. This only proposes fields, and `Mesh.of` and `Field.of` decide.
import math { tau }
import random { Rng }
import ./dish { Dish, Patches }
import ./field { Field }
import ./lattice { Fault, Plan, relax, step_toward }
import ./mesh { Mesh }
import ./point { spacing }
import ./vector { Vector }

// Flaws are buried at least this far apart, and this far inside the rim.
const least_separation = 3.0
const rim_margin = 1.1

// The field is grown this much too wide and then trimmed, since its ragged edge relaxes badly.
const overgrowth = 1.2

// The same dish and seed always give the same field.
pub fn grow(dish: Dish, seed: Int) -> Field {
  claim result.flaws.size == dish.flaw_count()

  var rng = random.stream(seed, dish.number())
  for _ in 0..1000 {
    if try_to_grow(dish, edit rng) is some(field) { return field }
  }

  panic("no field would grow")
}

fn try_to_grow(dish: Dish, edit rng: Rng) -> Field? {
  claim if result is some(field) { field.flaws.size == dish.flaw_count() }

  plan = Plan { faults: try bury_faults(dish, edit rng), shift: somewhere_within(1.0, edit rng) }
  var spikes = plan.lay_out(dish.radius + overgrowth)
  relax(edit spikes)

  turn = Vector.at_angle(rng.float() * tau)
  for edit spike in spikes {
    spike = spike * turn + somewhere_within(dish.jitter, edit rng)
  }

  spikes.retain(spike => spike.length() <= dish.radius)

  points = spikes.filter_map(spike => spike.to_point())
  inner_radius = u16((dish.inner_radius() * F64(spacing)).to_int_clamped(0, 2500))
  field = try Field.of(try Mesh.of(points, inner_radius))
  if field.flaws.size == dish.flaw_count() { field } else { none }
}

// It's none if the first strays have left no room for the rest.
fn bury_faults(dish: Dish, edit rng: Rng) -> List<Fault>? {
  var faults = border_faults(dish.patches, somewhere_within(0.8, edit rng))
  for _ in 0..200 {
    if faults.size == dish.flaw_count() { return faults }
    place = somewhere_within(dish.inner_radius() - rim_margin, edit rng)
    if faults.all(other => other.place.distance(place) >= least_separation) {
      faults.push(Fault { place, step: step_toward(rng.below(6)) })
    }
  }

  none
}

// Faults in a line, whose steps all cross it the same way, turn one side against the other.
fn border_faults(patches: Patches, middle: Vector) -> List<Fault> {
  match patches {
    :one => []
    :seam => seam(middle, step_toward(0))
    :band => seam(middle - Vector { x: 2.6 }, step_toward(0))
      + seam(middle + Vector { x: 2.6 }, step_toward(3))
    :island =>
      List.filled_by(6, i => Fault { place: middle + step_toward(i) * 3.6, step: step_toward(i) })
  }
}

fn seam(middle: Vector, step: Vector) -> List<Fault> {
  List.filled_by(3, i => Fault { place: middle + Vector { y: F64(i - 1) * 3.6 }, step })
}

fn somewhere_within(radius: F64, edit rng: Rng) -> Vector {
  Vector.at_angle(rng.float() * tau) * (radius * rng.float().sqrt())
}
