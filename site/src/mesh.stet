// The spikes' final positions, and the neighbors that come from triangulating them.
import ./nudge { is_nudged, is_steady_triangle, is_triangle, stays_triangle }
import ./point { Point, origin }
import ./triangulation { neighbors_around }

// A spike's neighbors are these, and no others, if it makes a Delaunay triangle with each of them
// and the next, all the way round.
pub spec fn is_surrounded(points: [Point], spike: Int, around: [Int]) -> Bool {
  is_cycle(around)
    and every i in 0..around.size { is_triangle(points, spike, around[i], after(around, i)) }
}

spec fn stays_surrounded(points: [Point], spike: Int, around: [Int]) -> Bool {
  is_cycle(around)
    and every i in 0..around.size { stays_triangle(points, spike, around[i], after(around, i)) }
}

spec fn is_cycle(around: [Int]) -> Bool {
  around.size >= 3 and every i in 0..around.size {
    every j in 0..i { around[i] != around[j] }
  }
}

pub spec fn after(around: [Int], i: Int) -> Int {
  around[if i + 1 == around.size { 0 } else { i + 1 }]
}

// A spike is its position in `points`, and its neighbors are listed in order round it. Spikes
// beyond `inner_radius` are the rim, and have none listed.
pub type Mesh {
  pub readonly points: List<Point>,
  pub readonly inner_radius: u16,
  pub readonly neighbors: List<List<Int>>,
}
  claim @neighbors.size == @points.size
  claim every spike in 0..@points.size {
    if is_beyond(@points[spike], @inner_radius) {
      @neighbors[spike].is_empty()
    } else {
      stays_surrounded(@points, spike, @neighbors[spike])
    }
  }

// It's none if a nudge might change the neighbors of any spike inside the rim.
pub fn Mesh.of(points: [Point], inner_radius: u16) -> Mesh? {
  claim if result is some(mesh) { mesh.points == points and mesh.inner_radius == inner_radius }

  var neighbors = List<List<Int>>()
  for spike, point in points {
    if is_beyond(point, inner_radius) {
      neighbors.push([])
      continue
    }

    around = neighbors_around(points, spike)
    if not is_steadily_surrounded(points, spike, around) { return none }
    neighbors.push(around)
  }

  Mesh { points, inner_radius, neighbors }
}

fn is_beyond(point: Point, radius: u16) -> Bool {
  point.squared_distance(origin) > Int(radius) * radius
}

// The triangulation only proposes the neighbors. This decides.
fn is_steadily_surrounded(points: [Point], spike: Int, around: [Int]) -> Bool {
  claim if result { stays_surrounded(points, spike, around) }

  if around.size < 3 { return false }
  for i, neighbor in around {
    if around[..i].has(neighbor) { return false }
    next = around[if i + 1 == around.size { 0 } else { i + 1 }]
    if not is_steady_triangle(points, spike, neighbor, next) { return false }
  }

  true
}

pub fn Mesh.spikes(self) -> List<Int> { List.filled_by(@points.size, spike => spike) }

pub fn Mesh.is_rim(self, spike: Int) -> Bool {
  // The rules about the rim all rest on this, so it's spelled out here.
  spec point = @points[spike]
  claim result == (point.x * point.x + point.y * point.y > @inner_radius * @inner_radius)

  is_beyond(@points[spike], @inner_radius)
}

pub fn Mesh.neighbor_count(self, spike: Int) -> Size { @neighbors[spike].size }

// A spike's count is that of the triangulation of its final position, and no nudge changes it.
pub proof fn counts_are_true_and_steady(mesh: Mesh, spike: Int, moved: List<Point>) {
  require 0 <= spike < mesh.points.size and not mesh.is_rim(spike)
  claim is_surrounded(mesh.points, spike, mesh.neighbors[spike])
  claim if is_nudged(mesh.points, moved) { is_surrounded(moved, spike, mesh.neighbors[spike]) }
}
