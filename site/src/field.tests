import ./point { Point }
import ./samples { honeycomb, lone_flaw }

fn field_of(points: [Point], inner_radius: u16) -> Field? {
  Field.of(Mesh.of(points, inner_radius) else panic("the mesh was refused"))
}

test "a five and the seven beside it are one flaw" {
  field = field_of(lone_flaw(), 100) else panic("refused")
  expect field.flaws == [Flaw { five: 0, seven: 1 }]
  expect field.flaw_at(0) == 0 and field.flaw_at(1) == 0 and field.flaw_at(2) is none
}

test "a perfect honeycomb has no flaws, though the spikes at its rim have few neighbors" {
  expect field_of(honeycomb(650), 420)?.flaws == some([])
}

test "a field is refused if half of a flaw is in the rim" {
  shift = each(-60, 60)
  expect field_of(lone_flaw().map(point => Point { x: point.x + shift, y: point.y }), 100) is none
}

test "a field is refused if a spike has neither five, six nor seven neighbors" {
  cross = [(0, 0), (200, 0), (0, 200), (-200, 0), (0, -200)]
  expect field_of(cross.map(((x, y)) => Point { x, y }), 100) is none
}
