import ./samples { honeycomb }
import ./triangulation

// Two triangles that share the side from the first point to the second. As the diamond gets flatter
// it becomes a square, and then the other diagonal takes over.
fn diamond(height: Int) -> List<Point> {
  [
    Point { x: -100, y: 0 },
    Point { x: 100, y: 0 },
    Point { x: 0, y: height },
    Point { x: 0, y: -height },
  ]
}

// Tries every way of moving the four points diagonally by `step`.
fn can_flip(points: [Point], step: Int) -> Bool {
  for choice in 0..256 {
    moved = List.filled_by(4, i => Point {
      x: points[i].x + if ((choice >> (2 * i)) & 1) == 0 { step } else { -step },
      y: points[i].y + if ((choice >> (2 * i)) & 2) == 0 { step } else { -step },
    })

    if clearance(moved[0], moved[1], moved[2], moved[3]) <= 0 { return true }
  }

  false
}

test "a honeycomb's triangle is steady, but only in the order that turns left" {
  points = honeycomb(900)
  around = triangulation.neighbors_around(points, 36)
  expect is_steady_triangle(points, 36, around[0], around[1])
  expect not is_steady_triangle(points, 36, around[1], around[0])
  expect not is_steady_triangle(points, 36, around[0], around[2])
  expect not is_steady_triangle(points, 36, around[0], around[3])
  expect not is_steady_triangle(points, 36, around[0], around[0])
}

test "a near square is refused, and a diamond that would survive two nudges isn't" {
  points = diamond(each(90..=173))
  if can_flip(points, 6) { expect not is_steady_triangle(points, 0, 1, 2) }
  if not can_flip(points, 12) { expect is_steady_triangle(points, 0, 1, 2) }
}

expect can_flip(diamond(110), 6) and not can_flip(diamond(110), 0)
expect not can_flip(diamond(140), 12)

test "a sliver is refused if a nudge of 6 units could flatten it" {
  height = each(1..=20)
  sliver = [Point { x: -200, y: 0 }, Point { x: 200, y: 0 }, Point { x: 0, y: height }]

  // At worst, the base rises by 6 and the apex falls by 6.
  if height <= 12 { expect not is_steady_triangle(sliver, 0, 1, 2) }
  if height >= 15 { expect is_steady_triangle(sliver, 0, 1, 2) }
}
