// A mesh that's fit to play on, and its flaws.
import ./mesh { Mesh }

// A spike with five neighbors, and the one beside it that has seven.
pub data Flaw { five: Int, seven: Int }

pub fn Flaw.has(self, spike: Int) -> Bool { spike == @five or spike == @seven }

pub type Field { pub readonly mesh: Mesh, pub readonly flaws: List<Flaw> }
  claim every flaw in @flaws { is_pair(@mesh, flaw) }
  // No flaw touches another, so it's plain which five goes with which seven.
  claim every flaw in @flaws { stands_alone(@mesh, flaw) }
  // Every other spike inside the rim has six neighbors, so nothing that looks odd is a miss.
  claim every spike in 0..@mesh.points.size {
    @mesh.is_rim(spike) or @mesh.neighbor_count(spike) == 6 or @flaws.any(flaw => flaw.has(spike))
  }
  // No spike is in two flaws.
  claim every i in 0..@flaws.size {
    every j in 0..i {
      @flaws[i].five != @flaws[j].five and @flaws[i].seven != @flaws[j].seven
    }
  }

pub spec fn is_pair(mesh: Mesh, flaw: Flaw) -> Bool {
  is_inner_with(mesh, flaw.five, 5)
    and is_inner_with(mesh, flaw.seven, 7)
    and mesh.neighbors[flaw.five].has(flaw.seven)
    and mesh.neighbors[flaw.seven].has(flaw.five)
}

spec fn stands_alone(mesh: Mesh, flaw: Flaw) -> Bool {
  every other in mesh.neighbors[flaw.five] + mesh.neighbors[flaw.seven] {
    other == flaw.five
      or other == flaw.seven
      or mesh.is_rim(other)
      or mesh.neighbors[other].size == 6
  }
}

spec fn is_inner_with(mesh: Mesh, spike: Int, count: Int) -> Bool {
  0 <= spike < mesh.points.size and not mesh.is_rim(spike) and mesh.neighbors[spike].size == count
}

// It's none unless the odd spikes fall into pairs that don't touch, since it would otherwise be
// unclear which belong together.
pub fn Field.of(take mesh: Mesh) -> Field? {
  claim if result is some(field) { field.mesh == mesh }

  var flaws = List<Flaw>()
  for five in 0..mesh.points.size {
    if mesh.is_rim(five) or mesh.neighbor_count(five) != 5 { continue }
    seven = try only_odd_neighbor(mesh, five)
    if mesh.neighbor_count(seven) != 7 or only_odd_neighbor(mesh, seven) != five { return none }
    if flaws.any(flaw => flaw.seven == seven) { return none }
    flaws.push(Flaw { five, seven })
  }

  for spike in 0..mesh.points.size {
    if is_odd(mesh, spike) and not flaws.any(flaw => flaw.has(spike)) { return none }
  }

  Field { mesh, flaws }
}

fn is_odd(mesh: Mesh, spike: Int) -> Bool {
  not mesh.is_rim(spike) and mesh.neighbor_count(spike) != 6
}

fn only_odd_neighbor(mesh: Mesh, spike: Int) -> Int? {
  claim if result is some(odd) {
    mesh.neighbors[spike].has(odd)
      and every other in mesh.neighbors[spike] { is_odd(mesh, other) == (other == odd) }
  }

  if mesh.neighbors[spike].count(other => is_odd(mesh, other)) != 1 { return none }
  mesh.neighbors[spike].first_where(other => is_odd(mesh, other))
}

// The position in `flaws` of the one that a spike belongs to.
pub fn Field.flaw_at(self, spike: Int) -> Int? {
  claim every i, flaw in @flaws { (result == i) == (spike == flaw.five or spike == flaw.seven) }

  // The targets are all the fives and sevens inside the rim, and nothing else.
  claim if 0 <= spike < @mesh.points.size {
    (result is not none) == (not @mesh.is_rim(spike) and @mesh.neighbors[spike].size is 5 | 7)
  }

  @flaws.find_where(flaw => flaw.has(spike))
}
