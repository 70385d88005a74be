// The cluster of spikes that broad chalk covers.
import ./point { Point }

const reach = 6

// A spike and the six nearest to it. It's given only places, and isn't the spike's neighbors, since
// the number of ticks would then betray a five or a seven.
pub fn cluster_of(points: [Point], spike: Int) -> List<Int> {
  require 0 <= spike < points.size

  // Every cluster has seven different spikes, whatever the count of the one in the middle.
  claim result.size == min(7, points.size) and result.has(spike)
  claim every i, member in result { 0 <= member < points.size and not result[..i].has(member) }

  // None that's left out is nearer than one that's in.
  claim every member in result {
    every other in 0..points.size {
      result.has(other)
        or points[member].squared_distance(points[spike])
          <= points[other].squared_distance(points[spike])
    }
  }

  var others = List.filled_by(points.size - 1, i => if i < spike { i } else { i + 1 })
  prove every other in 0..points.size {
    other == spike or others[if other < spike { other } else { other - 1 }] == other
  }

  others.sort_by(other => points[other].squared_distance(points[spike]))
  prove every j in 0..others.size {
    every i in 0..j {
      points[others[i]].squared_distance(points[spike])
        <= points[others[j]].squared_distance(points[spike])
    }
  }

  [spike] + others[..min(reach, others.size)]
}
