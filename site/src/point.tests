const east = Point { x: 50, y: 0 }
const south = Point { x: 0, y: 50 }
const west = Point { x: -50, y: 0 }

expect turn(origin, east, south) == 2500
expect turn(origin, south, east) == -2500
expect turn(west, origin, east) == 0

test "clearance tells the outside of a circle from the inside" {
  (x, y) = (each(-60..=60), each(-45, -40, 0, 30))
  found = clearance(east, south, west, Point { x, y })
  expect (found > 0) == (x * x + y * y > 2500)
  expect (found == 0) == (x * x + y * y == 2500)
}
