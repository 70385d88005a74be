// What it means for two spikes to be neighbors, and the proof that a mesh lists all of a spike's
// and no others. Nothing here runs.
import ./mesh { Mesh, after, counts_are_true_and_steady, is_surrounded }
import ./nudge { is_nudged, is_triangle }
import ./point { Point, clearance, turn }

// Neighbors are corners of one triangle of the Delaunay triangulation.
pub spec fn are_neighbors(points: [Point], spike: Int, other: Int) -> Bool {
  any third in 0..points.size { are_corners(points, spike, other, third) }
}

spec fn are_corners(points: [Point], a: Int, b: Int, c: Int) -> Bool {
  is_triangle(points, a, b, c) or is_triangle(points, a, c, b)
}

spec fn true_count(points: [Point], spike: Int) -> Int {
  range_list(0, points.size).count(other => are_neighbors(points, spike, other))
}

// The count that the game goes by is how many neighbors the spike has, before and after any nudge.
pub proof fn no_nudge_changes_a_count(mesh: Mesh, spike: Int, moved: List<Point>) {
  require 0 <= spike < mesh.points.size and not mesh.is_rim(spike)
  claim mesh.neighbor_count(spike) == true_count(mesh.points, spike)
  claim if is_nudged(mesh.points, moved) { mesh.neighbor_count(spike) == true_count(moved, spike) }

  counts_are_true_and_steady(mesh, spike, moved)
  surrounding_gives_count(mesh.points, spike, mesh.neighbors[spike])

  // The same spikes surround it once they have moved, so the count is the same too.
  if is_nudged(mesh.points, moved) { surrounding_gives_count(moved, spike, mesh.neighbors[spike]) }
}

proof fn surrounding_gives_count(points: [Point], spike: Int, around: [Int]) {
  require is_surrounded(points, spike, around)
  claim around.size == true_count(points, spike)

  prove every other in 0..points.size {
    around.has(other) == are_neighbors(points, spike, other)
  } by {
    surrounding_is_complete(points, spike, around, other)
  }

  each_counts_once(around, points.size)
}

proof fn each_counts_once(spikes: [Int], total: Int) {
  require every i, spike in spikes {
    0 <= spike < total and every j in 0..i { spikes[j] != spike }
  }

  claim range_list(0, total).count(spike => spikes.has(spike)) == spikes.size

  if spikes.last() is some(last) {
    rest = spikes[..spikes.size - 1]
    each_counts_once(rest, total)
    count_differs_at(
      range_list(0, total),
      last,
      spike => spikes.has(spike),
      spike => rest.has(spike),
    )
  }
}

// The triangles go all the way round, so any other spike lies behind one of them, and is screened
// off by it.
pub proof fn surrounding_is_complete(points: [Point], spike: Int, around: [Int], other: Int) {
  require is_surrounded(points, spike, around), 0 <= other < points.size
  claim around.has(other) == are_neighbors(points, spike, other)

  if not around.has(other) {
    some_wedge_holds(points, spike, around, other)
    prove every i in 0..around.size {
      if is_in_wedge(points, spike, around[i], after(around, i), other) {
        not are_neighbors(points, spike, other)
      }
    } by {
      is_screened(points, spike, around[i], after(around, i), other)
    }
  }
}

// Seen from `spike`, `other` lies in a direction between those of `a` and `b`.
spec fn is_in_wedge(points: [Point], spike: Int, a: Int, b: Int, other: Int) -> Bool {
  side(points, spike, a, other) >= 0 and side(points, spike, b, other) <= 0
}

spec fn side(points: [Point], spike: Int, a: Int, b: Int) -> Int {
  turn(points[spike], points[a], points[b])
}

// Any circle through the spike and the other would have `a` or `b` inside it.
proof fn is_screened(points: [Point], spike: Int, a: Int, b: Int, other: Int) {
  require is_triangle(points, spike, a, b), 0 <= other < points.size
  require other != a and other != b and is_in_wedge(points, spike, a, b, other)
  claim not are_neighbors(points, spike, other)

  prove every third in 0..points.size {
    if other != spike { not are_corners(points, spike, other, third) }
  } by {
    circle_takes_in_a_corner(points[spike], points[a], points[b], points[other], points[third])
  }
}

proof fn circle_takes_in_a_corner(s: Point, a: Point, b: Point, p: Point, c: Point) {
  require turn(s, a, p) >= 0, turn(s, b, p) <= 0, clearance(s, a, b, p) > 0
  claim if turn(s, p, c) > 0 { clearance(s, p, c, a) < 0 or clearance(s, p, c, b) < 0 }
  claim if turn(s, c, p) > 0 { clearance(s, c, p, a) < 0 or clearance(s, c, p, b) < 0 }

  seen_from(s, p, c, a)
  seen_from(s, p, c, b)
  seen_from(s, c, p, a)
  seen_from(s, c, p, b)
  clearances_balance(offset(s, a), offset(s, b), offset(s, p), offset(s, c))
}

// The algebra is much shorter with the spike as the origin.
spec data Offset { x: Int, y: Int }

spec fn offset(from: Point, to: Point) -> Offset { Offset { x: to.x - from.x, y: to.y - from.y } }
spec fn cross(a: Offset, b: Offset) -> Int { a.x * b.y - a.y * b.x }
spec fn square(a: Offset) -> Int { a.x * a.x + a.y * a.y }

// This is `clearance`, for the circle through the origin, `a` and `b`.
spec fn room(a: Offset, b: Offset, p: Offset) -> Int {
  square(p) * cross(a, b) - square(a) * cross(p, b) - square(b) * cross(a, p)
}

proof fn seen_from(s: Point, a: Point, b: Point, p: Point) {
  claim clearance(s, a, b, p) == room(offset(s, a), offset(s, b), offset(s, p))
}

proof fn clearances_balance(a: Offset, b: Offset, p: Offset, c: Offset) {
  require cross(a, p) >= 0, cross(b, p) <= 0, room(a, b, p) > 0
  claim if cross(p, c) > 0 { room(p, c, a) < 0 or room(p, c, b) < 0 }
  claim if cross(c, p) > 0 { room(c, p, a) < 0 or room(c, p, b) < 0 }

  signs_balance(cross(b, p), room(p, c, a), cross(a, p), room(p, c, b), cross(p, c), room(a, b, p))
}

proof fn signs_balance(u: Int, x: Int, v: Int, y: Int, t: Int, k: Int) {
  require u <= 0, v >= 0, k > 0, u * x - v * y == t * k
  claim if t > 0 { x < 0 or y < 0 }
  claim if t < 0 { x > 0 or y > 0 }
}

// Otherwise they would all be on one side of the line to `other`, and could never close up.
proof fn some_wedge_holds(points: [Point], spike: Int, around: [Int], other: Int) {
  require is_surrounded(points, spike, around), 0 <= other < points.size
  claim any i in 0..around.size {
    is_in_wedge(points, spike, around[i], after(around, i), other)
  }

  if not is_in_any_wedge(points, spike, around, other) {
    last = around.size - 1
    prove every i in 0..around.size {
      if side(points, spike, around[i], other) >= 0 {
        side(points, spike, around[last], other) >= 0
      }
    } by {
      stays_on_side(points, spike, around, other, i, last)
    }

    prove every i in 0..around.size {
      if side(points, spike, around[last], other) >= 0 { side(points, spike, around[i], other) > 0 }
    } by {
      stays_on_side(points, spike, around, other, 0, i)
    }

    keeps_turning(points, spike, around, other, last)
  }
}

spec fn is_in_any_wedge(points: [Point], spike: Int, around: [Int], other: Int) -> Bool {
  any i in 0..around.size {
    is_in_wedge(points, spike, around[i], after(around, i), other)
  }
}

// Crossing back over the line would put `other` in a wedge.
proof fn stays_on_side(points: [Point], spike: Int, around: [Int], other: Int, from: Int, to: Int) {
  require is_surrounded(points, spike, around),
    0 <= other < points.size,
    0 <= from <= to < around.size
  require not is_in_any_wedge(points, spike, around, other)
  claim if side(points, spike, around[from], other) >= 0 and from < to {
    side(points, spike, around[to], other) > 0
  }

  if from < to { stays_on_side(points, spike, around, other, from, to - 1) }
}

// Left turns that all stay on one side of a line add up to less than half a circle.
proof fn keeps_turning(points: [Point], spike: Int, around: [Int], other: Int, to: Int) {
  require is_surrounded(points, spike, around), 0 <= other < points.size, 1 <= to < around.size
  require around.all(a => side(points, spike, a, other) > 0)
    or around.all(a => side(points, spike, a, other) < 0)
  claim side(points, spike, around[0], around[to]) > 0

  if to > 1 {
    keeps_turning(points, spike, around, other, to - 1)
    turns_add_up(
      points[spike],
      points[around[0]],
      points[around[to - 1]],
      points[around[to]],
      points[other],
    )
  }
}

proof fn turns_add_up(s: Point, a: Point, b: Point, c: Point, p: Point) {
  require turn(s, a, b) > 0, turn(s, b, c) > 0
  require (turn(s, a, p) > 0 and turn(s, b, p) > 0 and turn(s, c, p) > 0)
    or (turn(s, a, p) < 0 and turn(s, b, p) < 0 and turn(s, c, p) < 0)
  claim turn(s, a, c) > 0

  // The three turns toward `p` share a sign, so this settles the sign of the one that's left.
  prove turn(s, a, c) * turn(s, b, p)
    == turn(s, a, b) * turn(s, c, p) + turn(s, b, c) * turn(s, a, p)
}
