// Where things are on the canvas. Places are in spacings from the middle of the field.
import ./dish { Dish }
import ./mesh { Mesh }
import ./round { Round }
import ./vector { Vector }

// The bowl is centered on the spikes' feet, which are below their tips.
pub const bowl_center = Vector { y: 0.32 }

pub fn pool_radius(dish: Dish) -> F64 { dish.radius + 0.42 }

pub fn bowl_radius(dish: Dish) -> F64 { pool_radius(dish) * 1.045 }

// How many spacings the canvas is across.
pub fn span(dish: Dish) -> F64 { bowl_radius(dish) * 2.02 }

// The place at a pixel of a canvas that's `width` across.
pub fn place_at(dish: Dish, pixel: Vector, width: F64) -> Vector {
  (pixel / width - 0.5) * span(dish) + bowl_center
}

// A spike's tip is drawn exactly at the point that was triangulated.
pub fn tip_of(mesh: Mesh, spike: Int) -> Vector { Vector.of(mesh.points[spike]) }

// The spike that someone means by pointing at a place. People aim at the body as often as at the
// tip, so this measures from between the two.
pub fn spike_at(mesh: Mesh, place: Vector) -> Int? {
  aim = place - Vector { y: 0.24 }
  nearest = try mesh.spikes().min_by(spike => tip_of(mesh, spike).distance(aim))
  if tip_of(mesh, nearest).distance(aim) < 0.75 { nearest } else { none }
}

// A spike's count is written on a disc of this radius, round its tip.
pub const number_radius = 0.27

// The spike whose number is at a place. Its disc covers a part of the spike behind.
pub fn number_at(round: Round, place: Vector) -> Int? {
  round.numbered_spikes()
    .first_where(spike => tip_of(round.field.mesh, spike).distance(place) <= number_radius)
}

// The corners of a spike's cell in the honeycomb, which has a side for each neighbor.
pub fn cell_of(mesh: Mesh, spike: Int) -> List<Vector> {
  neighbors = mesh.neighbors[spike]
  List.filled_by(neighbors.size, i => {
    (
      tip_of(mesh, spike) + tip_of(mesh, neighbors[i])
        + tip_of(mesh, neighbors[(i + 1) % neighbors.size])
    ) / 3.0
  })
}

pub fn middle_spike(mesh: Mesh) -> Int? {
  mesh.spikes().min_by(spike => tip_of(mesh, spike).length())
}

// Where an arrow key leads from a spike. It stays put if there's only rim that way.
pub fn spike_toward(mesh: Mesh, from: Int, direction: Vector) -> Int {
  start = tip_of(mesh, from)
  ahead = mesh.spikes()
    .filter(spike => not mesh.is_rim(spike) and (tip_of(mesh, spike) - start).dot(direction) > 0.3)
  ahead.min_by(spike => tip_of(mesh, spike).distance(start + direction * 0.7)) else from
}
