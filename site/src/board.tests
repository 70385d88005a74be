// How the spikes and the light are drawn.
import test_tabs { wait }
import ./dish { Dish }
import ./playing { Table, canvas, sit_down }

with test_tabs

// The middle of the glint, which runs down from the very tip.
const glint = Vector { y: 0.04 }

test "a glinting tip is drawn at every inner position that was triangulated" {
  table = sit_down(:shiver, 3)
  table.point_at(Vector { x: 6.0 })
  wait(1s)
  for spike in 0..table.field.mesh.points.size {
    tip = table.tip(spike)
    if table.field.mesh.is_rim(spike) or tip.x > 1.0 { continue }
    expect table.brightness_at(tip + glint) > table.brightness_at(tip + Vector { y: 0.3 }) + 120
  }
}

// The rim's spikes are counted as neighbors, so they have to be as true as the rest.
test "every tip stands out just where it was triangulated, even at the rim or on a phone" {
  set_time_limit(120s)
  (dish, width, pixel_ratio) = each((Dish.first, 1280, 1.0), (Dish.tremor, 390, 3.0))
  table = sit_down(dish, 3)
  table.tab.resize(width, 800, pixel_ratio: pixel_ratio)
  wait(500ms)
  for spike in table.field.mesh.spikes() {
    tip = table.tip(spike) + Vector { y: 0.03 }
    here = table.color_at(tip).b
    for aside in [Vector { x: -0.1 }, Vector { x: 0.1 }, Vector { y: -0.1 }] {
      expect here > table.color_at(tip + aside).b + 20
    }
  }
}

test "the light follows the pointer" {
  table = sit_down(:wide, 1)
  (left, right) = (Vector { x: -4.0 }, Vector { x: 4.0 })
  table.point_at(left)
  wait(1s)
  expect table.glow(left) > 3 * table.glow(right)
  table.point_at(right)
  wait(1s)
  expect table.glow(right) > 3 * table.glow(left)
}

test "the light wanders by itself, unless the player has asked for less motion" {
  is_reduced = each(false, true)
  table = sit_down(:first, 1)
  table.tab.set_reduced_motion(is_reduced)
  wait(500ms)
  before = table.glow(Vector { x: -1.0 })
  wait(3s)
  expect (table.glow(Vector { x: -1.0 }) == before) == is_reduced
}

// How much of the blue window is mirrored where a full-sized spike's left flank would be.
fn flank_blue(table: Table, is_rim: Bool) -> Int {
  mesh = table.field.mesh
  spikes = mesh.spikes().filter(spike => mesh.is_rim(spike) == is_rim and table.tip(spike).x < -1.0)
  spikes.sum(spike => table.color_at(table.tip(spike) + Vector { x: -0.3, y: 0.4 }).b) / spikes.size
}

test "the spikes at the rim are smaller than the rest" {
  table = sit_down(:shiver, 3)
  table.point_at(Vector { x: 6.0 })
  wait(1s)
  expect flank_blue(table, false) * 2 > flank_blue(table, true) * 3
}

test "the light follows a finger, and stays where it's lifted" {
  table = sit_down(:wide, 1)
  (left, right) = (Vector { x: -4.0 }, Vector { x: 4.0 })
  (from, to) = (table.pixel(left), table.pixel(right))
  table.tab.finger_down(canvas(), from.x, from.y)
  table.tab.finger_move(canvas(), to.x, to.y)
  table.tab.finger_up()
  wait(2s)
  lifted = table.glow(right)
  expect lifted > 3 * table.glow(left)
  wait(2s)
  expect table.glow(right) == lifted
}
