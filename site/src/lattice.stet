// Lays out a honeycomb that has flaws buried in it, and relaxes it to disguise them.
//
// A place z in the dish is mapped to the place z + Σ step · ln(z − flaw) / 2πi in a perfect
// honeycomb, and a spike stands wherever that lands on one of the honeycomb's. Going once round a
// flaw adds one step to the sum, so one more row goes in on one side than comes out on the other.
import math { tau }
import ./triangulation { all_neighbors }
import ./vector { Vector }

const row_height = 0.75.sqrt()

// Spikes that would be closer than this, in the crush beside a flaw, are merged.
const least_gap = 0.62

// `step` is one of the six steps from a spike to its neighbor in the perfect honeycomb.
pub data Fault { place: Vector, step: Vector }

pub fn step_toward(sixth: Int) -> Vector { Vector.at_angle(F64(sixth) * tau / 6.0) }

// `shift` slides the honeycomb, so that no two fields have a spike in the same place.
pub data Plan { faults: List<Fault>, shift: Vector = Vector {} }

// The spikes within `radius` of the middle.
pub fn Plan.lay_out(self, radius: F64) -> List<Vector> {
  var spikes = List<Vector>()
  reach = (radius * 2.0).to_int_clamped(0, 100)
  for row in -reach..=reach {
    for column in -reach..=reach {
      start = Vector { x: F64(column), y: F64(row) } / 2.0
      if start.length() > radius { continue }
      spike = @spike_near(start) else continue
      if spike.length() > radius { continue }
      if spikes.all(other => other.distance(spike) > least_gap) { spikes.push(spike) }
    }
  }

  spikes
}

// This is Newton's method, which may not settle right beside a flaw.
fn Plan.spike_near(self, start: Vector) -> Vector? {
  var place = start
  for _ in 0..6 {
    (image, stretch) = @map(place)
    error = image - nearest_in_honeycomb(image)
    if error.length() < 0.01 { return place }
    place -= (error / stretch).limited_to(0.5)
  }

  none
}

// Where a place lands in the perfect honeycomb, and the map's derivative there.
fn Plan.map(self, place: Vector) -> (Vector, Vector) {
  var image = place + @shift, stretch = Vector { x: 1.0 }
  for fault in @faults {
    strength = fault.step / Vector { y: tau }
    image += strength * (place - fault.place).ln()
    stretch += strength / (place - fault.place)
  }

  (image, stretch)
}

fn nearest_in_honeycomb(place: Vector) -> Vector {
  row = (place.y / row_height).floor()
  (above, below) = (nearest_in_row(place, row), nearest_in_row(place, row + 1.0))
  if place.distance(above) < place.distance(below) { above } else { below }
}

fn nearest_in_row(place: Vector, row: F64) -> Vector {
  Vector { x: (place.x - row / 2.0).round() + row / 2.0, y: row * row_height }
}

// Joins neighbors with springs that are one spacing long, and lets them settle. It's done twice,
// since settling can change who is whose neighbor.
pub fn relax(edit spikes: List<Vector>) {
  for _ in 0..2 { settle(edit spikes, springs_of(spikes)) }
}

fn springs_of(spikes: [Vector]) -> List<(Int, Int)> {
  points = spikes.map(spike => spike.to_point() else panic("a spike has left the dish"))
  neighbors = all_neighbors(points)
  var springs = List<(Int, Int)>()
  for spike, around in neighbors {
    for other in around {
      // A long line bridges a notch in the ragged edge, and would pull it shut.
      if spikes[spike].distance(spikes[other]) > 1.6 { continue }
      if spike < other or neighbors[other].is_empty() { springs.push((spike, other)) }
    }
  }

  springs
}

fn settle(edit spikes: List<Vector>, springs: [(Int, Int)]) {
  for _ in 0..30 {
    var pulls = List.filled(spikes.size, Vector {})
    for (a, b) in springs {
      gap = spikes[b] - spikes[a]
      pull = gap * (0.25 - 0.25 / gap.length())
      pulls[a] += pull
      pulls[b] -= pull
    }

    for i, pull in pulls { spikes[i] += pull }
  }
}
