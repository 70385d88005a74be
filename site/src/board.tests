import test_tabs { becomes_true, css, wait }
import ./dish { Dish }
import ./mesh { Mesh }
import ./playing { canvas, sit_at_field_a, sit_down, untouched }

with test_tabs

// The middle of the glint, which runs down from the very tip.
const glint = Vector { y: 0.04 }

test "a glinting tip is drawn at every inner position that was triangulated" {
  table = sit_down(:shiver, 3)
  table.point_at(Vector { x: 6.0 })
  wait(1s)
  for spike in 0..table.field.mesh.points.size {
    tip = table.tip(spike)
    if table.field.mesh.is_rim(spike) or tip.x > 1.0 { continue }
    expect table.brightness_at(tip + glint) > table.brightness_at(tip + Vector { y: 0.3 }) + 120
  }
}

// The rim's spikes are counted as neighbors, so they have to be as true as the rest.
test "every tip stands out just where it was triangulated, even at the rim or on a phone" {
  set_time_limit(120s)
  (dish, width, pixel_ratio) = each((Dish.first, 1280, 1.0), (Dish.tremor, 390, 3.0))
  table = sit_down(dish, 3)
  table.tab.resize(width, 800, pixel_ratio: pixel_ratio)
  wait(500ms)
  for spike in table.field.mesh.spikes() {
    tip = table.tip(spike) + Vector { y: 0.03 }
    here = table.color_at(tip).b
    for aside in [Vector { x: -0.1 }, Vector { x: 0.1 }, Vector { y: -0.1 }] {
      expect here > table.color_at(tip + aside).b + 20
    }
  }
}

test "the light follows the pointer" {
  table = sit_down(:wide, 1)
  (left, right) = (Vector { x: -4.0 }, Vector { x: 4.0 })
  table.point_at(left)
  wait(1s)
  expect glow(table, left) > 3 * glow(table, right)
  table.point_at(right)
  wait(1s)
  expect glow(table, right) > 3 * glow(table, left)
}

fn glow(table: playing.Table, place: Vector) -> Int {
  List.filled_by(12, i => table.color_at(place + Vector.at_angle(F64(i)) * 0.8).r).sum()
}

// The keys that lead from the middle to a spike, found by trying them all.
fn keys_to(mesh: Mesh, goal: Int) -> List<Text> {
  arrows = [("left", -1.0, 0.0), ("right", 1.0, 0.0), ("up", 0.0, -1.0), ("down", 0.0, 1.0)]
  var routes = Map<Int, List<Text>>()
  routes[stage.middle_spike(mesh) else panic("no spikes")] = []
  loop {
    if routes.get(goal) is some(route) { return route }
    for from, route in copy routes {
      for (key, x, y) in arrows {
        _ = routes.get_or_insert(stage.spike_toward(mesh, from, Vector { x, y }), route + [key])
      }
    }
  }
}

test "a dish can be played by the keyboard alone" {
  table = sit_down(:first, each(1, 2))
  tab = table.tab
  tab.press("tab")
  tab.press("enter")
  expect tab.is_focused(canvas()) and table.tally() == untouched(:first)
  tab.press("down")
  for key in keys_to(table.field.mesh, table.field.flaws[0].five) { tab.press(key) }
  tab.key_down("enter")
  wait(1s)
  tab.key_repeat("enter")
  tab.key_up("enter")
  expect table.tally() == "1 of 1, 0 of 3, 100" and tab.is_focused(canvas())
  tab.press("tab")
  expect tab.is_focused("Next dish")

  // The spike that was aimed at belongs to the old field.
  tab.press("enter")
  wait(2s)
  tab.press("enter")
  expect tab.is_focused(canvas()) and table.status().starts_with("Look along the rows.")
}

test "the light wanders by itself, unless the player has asked for less motion" {
  is_reduced = each(false, true)
  table = sit_down(:first, 1)
  table.tab.set_reduced_motion(is_reduced)
  wait(500ms)
  before = glow(table, Vector { x: -1.0 })
  wait(3s)
  expect (glow(table, Vector { x: -1.0 }) == before) == is_reduced
}

// How much of the blue window is mirrored where a full-sized spike's left flank would be.
fn flank_blue(table: playing.Table, is_rim: Bool) -> Int {
  mesh = table.field.mesh
  spikes = mesh.spikes().filter(spike => mesh.is_rim(spike) == is_rim and table.tip(spike).x < -1.0)
  spikes.sum(spike => table.color_at(table.tip(spike) + Vector { x: -0.3, y: 0.4 }).b) / spikes.size
}

test "the spikes at the rim are smaller than the rest" {
  table = sit_down(:shiver, 3)
  table.point_at(Vector { x: 6.0 })
  wait(1s)
  expect flank_blue(table, false) * 2 > flank_blue(table, true) * 3
}

test "Enter taps, but not when it's held down or pressed with another key" {
  table = sit_down(:first, 1)
  tab = table.tab
  tab.focus(canvas())
  tab.press("down")
  for key in ["ctrl+enter", "alt+enter", "meta+enter", "a"] { tab.press(key) }
  expect table.tally() == untouched(:first)

  tab.key_down("enter")
  tab.press("right")
  tab.key_repeat("enter")
  tab.key_up("enter")
  expect table.tally() == "0 of 1, 1 of 3, 0"
  tab.press("enter")
  expect table.tally() == "0 of 1, 2 of 3, 0"
}

fn is_ringed(table: playing.Table, spike: Int) -> Bool {
  List
    .filled_by(6, i => table.color_at(table.tip(spike) + Vector.at_angle(F64(i)) * 0.32))
    .all(color => color.b > 200)
}

test "the arrow keys carry the light, and a ring round the spike that Enter would tap" {
  table = sit_down(:wide, 1)
  table.tab.focus(canvas())
  (left, right) = (Vector { x: -4.0 }, Vector { x: 4.0 })
  for _ in 0..6 { table.tab.press("left") }
  wait(1s)
  expect glow(table, left) > 3 * glow(table, right)
  for _ in 0..10 { table.tab.press("right") }
  wait(1s)
  expect glow(table, right) > 3 * glow(table, left)

  ringed = table.sixes().filter(spike => table.tip(spike).x > 3.0 and is_ringed(table, spike))
  expect ringed.size == 1
  table.tab.press("enter")
  wait(1s)
  expect table.badge(ringed[0]) == playing.gray
}

test "the ring stays on the spike that's pressed, until the press becomes a drag" {
  table = sit_down(:wide, 1)
  pressed = table.sixes()[0]
  next = table.field.mesh.rings[pressed][0]
  (from, step) = (table.tip(pressed) + Vector { y: 0.24 }, table.tip(next) - table.tip(pressed))
  table.point_at(from + step * 0.42)
  table.tab.pointer_down()
  table.point_at(from + step * 0.58)
  wait(500ms)
  expect is_ringed(table, pressed) and not is_ringed(table, next)
  table.point_at(from + step)
  wait(500ms)
  expect is_ringed(table, next) and not is_ringed(table, pressed)
}

test "the light follows a finger, and stays where it's lifted" {
  table = sit_down(:wide, 1)
  (left, right) = (Vector { x: -4.0 }, Vector { x: 4.0 })
  (from, to) = (table.pixel(left), table.pixel(right))
  table.tab.finger_down(canvas(), from.x, from.y)
  table.tab.finger_move(canvas(), to.x, to.y)
  table.tab.finger_up()
  wait(2s)
  lifted = glow(table, right)
  expect lifted > 3 * glow(table, left)
  wait(2s)
  expect glow(table, right) == lifted
}

test "the arrow keys don't scroll the page" {
  table = sit_down(:first, 1)
  table.tab.resize(390, 600)
  table.tab.focus(canvas())
  before = table.tab.bounding_box(canvas())
  for _ in 0..2 { table.tab.press("down") }
  wait(1s)
  expect table.tab.bounding_box(canvas()) == before
}

test "Space scrolls the page and neither taps nor chalks, but still presses a button" {
  set_time_limit(120s)
  table = sit_at_field_a()
  tab = table.tab
  tab.resize(1366, 650)
  table.tap(58)
  table.point_at(table.tip(118))
  top = tab.bounding_box(css("h1")).y
  tab.press("space")
  expect table.tally() == "1 of 4, 0 of 3, 100"
  expect becomes_true(5s, () => tab.bounding_box(css("h1")).y < top)

  table.point_at(table.tip(118))
  for key in ["c", "space"] { tab.press(key) }
  expect table.is_chalking() and table.marks([118]) == "-"
  for key in ["c", "enter"] { tab.press(key) }
  expect table.tally() == "1 of 4, 1 of 3, 100"
  tab.press_in("Hint", "space")
  expect table.status().ends_with("That flaw is now worth 50 points.")
}

test "no key that the page doesn't name does anything to a search" {
  set_time_limit(120s)
  table = sit_at_field_a()
  table.tab.focus(canvas())
  for key in each("", "c", "b").words() { table.tab.press(key) }
  before = table.tab.screen()
  keys = "a d e f g h i j k m n o p q r s t u v w x y 0 1 5 6 7 , . / backspace delete escape space"
  for key in keys.words() {
    table.point_at(table.tip(118))
    table.tab.press(key)
    expect table.tab.screen() == before and table.kept_keys().is_empty()
  }
}
