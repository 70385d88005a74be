// The little patch that broad chalk covers. It has nothing to do with a dish's turned patches.
import ./point { Point }

const reach = 6

// A spike and the six nearest to it. It's given only places, and isn't the spike's neighbors, since
// the number of ticks would then betray a five or a seven.
pub fn patch_of(points: [Point], spike: Int) -> List<Int> {
  require 0 <= spike < points.size

  // Every patch has seven different spikes, whatever the count of the one in the middle.
  claim result.size == min(7, points.size) and result.has(spike)
  claim every i, member in result { 0 <= member < points.size and not result[..i].has(member) }

  // None that's left out is nearer than one that's in.
  claim every member in result {
    every other in 0..points.size {
      result.has(other)
        or points[member].squared_distance(points[spike])
          <= points[other].squared_distance(points[spike])
    }
  }

  var patch: List<Int> = [spike]
  for _ in 0..reach {
    left = List.filled_by(points.size, other => other).filter(other => not patch.has(other))
    nearest = left.min_by(other => points[other].squared_distance(points[spike])) else break
    patch.push(nearest)
  }

  patch
}
