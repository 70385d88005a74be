// The spikes' final positions, and the neighbors that come from triangulating them.
import ./nudge { is_nudged, is_steady_triangle, is_triangle, stays_triangle }
import ./point { Point, origin }
import ./triangulation { ring_around }

// A spike's neighbors are these, and no others, if it makes a Delaunay triangle with each of them
// and the next, all the way round.
pub spec fn is_ring(points: [Point], spike: Int, ring: [Int]) -> Bool {
  is_cycle(ring) and every i in 0..ring.size { is_triangle(points, spike, ring[i], after(ring, i)) }
}

spec fn stays_ring(points: [Point], spike: Int, ring: [Int]) -> Bool {
  is_cycle(ring)
    and every i in 0..ring.size { stays_triangle(points, spike, ring[i], after(ring, i)) }
}

spec fn is_cycle(ring: [Int]) -> Bool {
  ring.size >= 3 and every i in 0..ring.size {
    every j in 0..i { ring[i] != ring[j] }
  }
}

pub spec fn after(ring: [Int], i: Int) -> Int {
  ring[if i + 1 == ring.size { 0 } else { i + 1 }]
}

// A spike is its position in `points`. Those beyond `inner_radius` are the rim, and have no ring.
pub type Mesh {
  pub readonly points: List<Point>,
  pub readonly inner_radius: u16,
  pub readonly rings: List<List<Int>>,
}
  claim @rings.size == @points.size
  claim every spike in 0..@points.size {
    if is_beyond(@points[spike], @inner_radius) {
      @rings[spike].is_empty()
    } else {
      stays_ring(@points, spike, @rings[spike])
    }
  }

// It's none if a nudge might change the neighbors of any spike inside the rim.
pub fn Mesh.of(points: [Point], inner_radius: u16) -> Mesh? {
  claim if result is some(mesh) { mesh.points == points and mesh.inner_radius == inner_radius }

  var rings = List<List<Int>>()
  for spike, point in points {
    if is_beyond(point, inner_radius) {
      rings.push([])
      continue
    }

    ring = ring_around(points, spike)
    if not is_steady_ring(points, spike, ring) { return none }
    rings.push(ring)
  }

  Mesh { points, inner_radius, rings }
}

fn is_beyond(point: Point, radius: u16) -> Bool {
  point.squared_distance(origin) > Int(radius) * radius
}

// The triangulation only proposes a ring. This decides.
fn is_steady_ring(points: [Point], spike: Int, ring: [Int]) -> Bool {
  claim if result { stays_ring(points, spike, ring) }

  if ring.size < 3 { return false }
  for i, neighbor in ring {
    if ring[..i].has(neighbor) { return false }
    next = ring[if i + 1 == ring.size { 0 } else { i + 1 }]
    if not is_steady_triangle(points, spike, neighbor, next) { return false }
  }

  true
}

pub fn Mesh.spikes(self) -> List<Int> { List.filled_by(@points.size, spike => spike) }

pub fn Mesh.is_rim(self, spike: Int) -> Bool {
  // The rules about the rim all rest on this, so it's spelled out here.
  spec point = @points[spike]
  claim result == (point.x * point.x + point.y * point.y > @inner_radius * @inner_radius)

  is_beyond(@points[spike], @inner_radius)
}

pub fn Mesh.neighbor_count(self, spike: Int) -> Size { @rings[spike].size }

// A spike's count is that of the triangulation of its final position, and no nudge changes it.
pub proof fn counts_are_true_and_steady(mesh: Mesh, spike: Int, moved: List<Point>) {
  require 0 <= spike < mesh.points.size and not mesh.is_rim(spike)
  claim is_ring(mesh.points, spike, mesh.rings[spike])
  claim if is_nudged(mesh.points, moved) { is_ring(moved, spike, mesh.rings[spike]) }
}
