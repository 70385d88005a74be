import test_tabs { wait }
import ./playing { sit_down }

with test_tabs

// The middle of the glint, which runs down from the very tip.
const glint = Vector { y: 0.04 }

test "a glinting tip is drawn at every inner position that was triangulated" {
  table = sit_down(:shiver, 3)
  table.point_at(Vector { x: 6.0 })
  wait(1s)
  for spike in 0..table.field.mesh.points.size {
    tip = table.tip(spike)
    if table.field.mesh.is_rim(spike) or tip.x > 1.0 { continue }
    expect table.brightness_at(tip + glint) > table.brightness_at(tip + Vector { y: 0.3 }) + 120
  }
}

test "the light follows the pointer" {
  table = sit_down(:wide, 1)
  (left, right) = (Vector { x: -4.0 }, Vector { x: 4.0 })
  table.point_at(left)
  wait(1s)
  expect glow(table, left) > 3 * glow(table, right)
  table.point_at(right)
  wait(1s)
  expect glow(table, right) > 3 * glow(table, left)
}

fn glow(table: playing.Table, place: Vector) -> Int {
  List.filled_by(12, i => table.color_at(place + Vector.at_angle(F64(i)) * 0.8).r).sum()
}
