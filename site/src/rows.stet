// Traces the rows of spikes that explain a flaw, and measures which way each patch is turned.
import ./field { Field, Flaw }
import ./mesh { Mesh }
import ./vector { Vector }

// How many spikes of each flank are shown on either side of the flaw.
const flank_length = 5

// `spikes` runs from the rim, or from another flaw, to the five where the row ends. The flanks are
// the rows on either side of it, which carry on past the flaw and close the gap.
pub data ExtraRow { spikes: List<Int>, flanks: List<List<Int>> }

// Each spike between the two ends is a six, which has the one before and the one after on opposite
// sides of it.
pub spec fn is_row(mesh: Mesh, spikes: [Int]) -> Bool {
  spikes.size >= 2 and every i in 1..spikes.size - 1 {
    goes_straight(mesh, spikes[i - 1], spikes[i], spikes[i + 1])
  }
}

spec fn goes_straight(mesh: Mesh, from: Int, through: Int, to: Int) -> Bool {
  neighbors = mesh.neighbors.get(through) else return false
  neighbors.size == 6 and any i in 0..6 { neighbors[i] == from and neighbors[(i + 3) % 6] == to }
}

// Five rows lead into a five, and the extra ones are the two on the far side from its seven.
spec fn is_across_from_seven(mesh: Mesh, flaw: Flaw, neighbor: Int) -> Bool {
  neighbors = mesh.neighbors[flaw.five]
  neighbors.size != 5 or any i in 0..5 {
    neighbors[i] == flaw.seven
      and (neighbors[(i + 2) % 5] == neighbor or neighbors[(i + 3) % 5] == neighbor)
  }
}

// Two rows end at every five, 60° apart, and either can be called the extra one. This picks the one
// that's easier to follow.
pub fn extra_row(field: Field, flaw: Flaw) -> ExtraRow {
  claim result.spikes.last() == flaw.five and is_row(field.mesh, result.spikes)
  claim field.mesh.neighbors[flaw.five].has(result.spikes[result.spikes.size - 2])
  claim is_across_from_seven(field.mesh, flaw, result.spikes[result.spikes.size - 2])

  (one, other) = (row_toward(field.mesh, flaw, 1), row_toward(field.mesh, flaw, -1))
  if merit(field.mesh, other) > merit(field.mesh, one) { other } else { one }
}

// The row that a hint is drawn along. It leaves out a first spike that would give away another
// flaw.
pub fn hinted_row(field: Field, flaw: Flaw) -> List<Int> {
  require field.flaws.has(flaw)
  claim result.last() == flaw.five and is_row(field.mesh, result)
  claim every other in field.flaws {
    other == flaw or every spike in result { not other.has(spike) }
  }

  row = extra_row(field, flaw).spikes
  if field.flaws.any(other => other != flaw and other.has(row[0])) { row[1..] } else { row }
}

fn merit(mesh: Mesh, row: ExtraRow) -> (Bool, Int) { (mesh.is_rim(row.spikes[0]), row.spikes.size) }

// `way` is 1 or -1, for the two ways round the five from its seven.
fn row_toward(mesh: Mesh, flaw: Flaw, way: Int) -> ExtraRow {
  claim result.spikes.last() == flaw.five and is_row(mesh, result.spikes)
  claim mesh.neighbors[flaw.five].has(result.spikes[result.spikes.size - 2])
  claim if way is 1 | -1 {
    is_across_from_seven(mesh, flaw, result.spikes[result.spikes.size - 2])
  }

  around = List.filled_by(5, steps => step_around(mesh, flaw.five, flaw.seven, way * steps))
  past_seven = step_around(mesh, flaw.seven, flaw.five, way * 3)
  near_flank =
    flank(mesh, flaw.seven, around[1]).reversed() + flank(mesh, flaw.seven, past_seven)[1..]
  far_flank = flank(mesh, around[4], around[3]).reversed() + flank(mesh, around[3], around[4])[2..]
  ExtraRow {
    spikes: follow(mesh, flaw.five, around[2]).reversed(),
    flanks: [near_flank, far_flank],
  }
}

fn flank(mesh: Mesh, first: Int, second: Int) -> List<Int> {
  var row = follow(mesh, first, second)
  row.truncate(flank_length)
  row
}

// A row goes straight through a six, and stops at any other spike.
fn follow(mesh: Mesh, first: Int, second: Int) -> List<Int> {
  claim is_row(mesh, result) and result[0] == first and result[1] == second

  var row: List<Int> = [first, second]
  loop {
    invariant is_row(mesh, row) and row[0] == first and row[1] == second

    (previous, last) = (row[row.size - 2], row[row.size - 1])
    if mesh.neighbor_count(last) != 6 { return row }
    next = step_around(mesh, last, previous, 3)
    if row.has(next) { return row }
    row.push(next)
  }
}

// The neighbor of `spike` that's so many steps round from the neighbor `from`.
fn step_around(mesh: Mesh, spike: Int, from: Int, steps: Int) -> Int {
  neighbors = mesh.neighbors[spike]
  start = neighbors.find(from) else panic("a spike isn't its neighbor's neighbor")
  neighbors[(start + steps).floor_mod(neighbors.size)]
}

// The direction of a spike's rows. Its angle is multiplied by six, since a honeycomb looks the same
// after a sixth of a turn. It's zero at the rim.
pub fn alignment(mesh: Mesh, spike: Int) -> Vector {
  var sum = Vector {}
  for neighbor in mesh.neighbors[spike] {
    toward = Vector.of(mesh.points[neighbor]) - Vector.of(mesh.points[spike])
    sum += Vector.at_angle(6.0 * toward.angle()) / 6.0
  }

  sum
}
