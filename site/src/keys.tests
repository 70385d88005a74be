// Playing and chalking by the keyboard.
import test_tabs { becomes_true, css, wait }
import ./mesh { Mesh }
import ./playing { Table, canvas, gray, round_118, sit_at_field_a, sit_down, ticked, untouched }
import ./stage
import ./vector { Vector }

with test_tabs

// The keys that lead from the middle to a spike, found by trying them all.
fn keys_to(mesh: Mesh, goal: Int) -> List<Text> {
  arrows = [("left", -1.0, 0.0), ("right", 1.0, 0.0), ("up", 0.0, -1.0), ("down", 0.0, 1.0)]
  var routes = Map<Int, List<Text>>()
  routes[stage.middle_spike(mesh) else panic("no spikes")] = []
  loop {
    if routes.get(goal) is some(route) { return route }
    for from, route in copy routes {
      for (key, x, y) in arrows {
        _ = routes.get_or_insert(stage.spike_toward(mesh, from, Vector { x, y }), route + [key])
      }
    }
  }
}

test "a dish can be played by the keyboard alone" {
  table = sit_down(:first, each(1, 2))
  tab = table.tab
  tab.press("tab")
  tab.press("enter")
  expect tab.is_focused(canvas()) and table.tally() == untouched(:first)
  tab.press("down")
  for key in keys_to(table.field.mesh, table.field.flaws[0].five) { tab.press(key) }
  tab.key_down("enter")
  wait(1s)
  tab.key_repeat("enter")
  tab.key_up("enter")
  expect table.tally() == "1 of 1, 0 of 3, 100" and tab.is_focused(canvas())
  tab.press("tab")
  expect tab.is_focused("Next dish")

  // The spike that was aimed at belongs to the old field.
  tab.press("enter")
  wait(2s)
  tab.press("enter")
  expect tab.is_focused(canvas()) and table.status().starts_with("Look along the rows.")
}

test "Enter taps, but not when it's held down or pressed with another key" {
  table = sit_down(:first, 1)
  tab = table.tab
  tab.focus(canvas())
  tab.press("down")
  for key in ["ctrl+enter", "alt+enter", "meta+enter", "a"] { tab.press(key) }
  expect table.tally() == untouched(:first)

  tab.key_down("enter")
  tab.press("right")
  tab.key_repeat("enter")
  tab.key_up("enter")
  expect table.tally() == "0 of 1, 1 of 3, 0"
  tab.press("enter")
  expect table.tally() == "0 of 1, 2 of 3, 0"
}

test "the arrow keys carry the light, and the aim that shows which spike Enter would tap" {
  table = sit_down(:wide, 1)
  table.tab.focus(canvas())
  (left, right) = (Vector { x: -4.0 }, Vector { x: 4.0 })
  for _ in 0..6 { table.tab.press("left") }
  wait(1s)
  expect table.glow(left) > 3 * table.glow(right)
  for _ in 0..10 { table.tab.press("right") }
  wait(1s)
  expect table.glow(right) > 3 * table.glow(left)

  aimed = table.sixes().filter(spike => table.tip(spike).x > 3.0 and table.is_aimed_at(spike))
  expect aimed.size == 1
  table.tab.press("enter")
  wait(1s)
  expect table.badge(aimed[0]) == gray
}

test "the arrow keys don't scroll the page" {
  table = sit_down(:first, 1)
  table.tab.resize(390, 600)
  table.tab.focus(canvas())
  before = table.tab.bounding_box(canvas())
  for _ in 0..2 { table.tab.press("down") }
  wait(1s)
  expect table.tab.bounding_box(canvas()) == before
}

test "Space scrolls the page and neither taps nor chalks, but still presses a button" {
  set_time_limit(120s)
  table = sit_at_field_a()
  tab = table.tab
  tab.resize(1366, 650)
  table.tap(58)
  table.point_at(table.tip(118))
  top = tab.bounding_box(css("h1")).y
  tab.press("space")
  expect table.tally() == "1 of 4, 0 of 3, 100"
  expect becomes_true(5s, () => tab.bounding_box(css("h1")).y < top)

  table.point_at(table.tip(118))
  for key in ["c", "space"] { tab.press(key) }
  expect table.is_chalking() and table.marks([118]) == "-"
  for key in ["c", "enter"] { tab.press(key) }
  expect table.tally() == "1 of 4, 1 of 3, 100"
  tab.press_in("Hint", "space")
  expect table.status().ends_with("That flaw is now worth 50 points.")
}

test "no key that the page doesn't name does anything to a search" {
  set_time_limit(120s)
  table = sit_at_field_a()
  table.tab.focus(canvas())
  for key in each("", "c", "b").words() { table.tab.press(key) }
  before = table.tab.screen()
  keys = "a d e f g h i j k m n o p q r s t u v w x y 0 1 5 6 7 , . / backspace delete escape space"
  for key in keys.words() {
    table.point_at(table.tip(118))
    table.tab.press(key)
    expect table.tab.screen() == before and table.kept_keys().is_empty()
  }
}

test "the keys turn chalk on, tick a spike, join it to the next and take that back" {
  set_time_limit(120s)
  table = sit_at_field_a()
  middle = stage.middle_spike(table.field.mesh) else panic("no spikes")
  next = stage.spike_toward(table.field.mesh, middle, Vector { x: 1.0 })
  table.tab.focus(canvas())
  for key in ["c", "down", "enter", "l", "right", "l", "up"] { table.tab.press(key) }
  expect table.marks([middle, next]) == "✓-" and table.is_joined(middle, next)
  table.tab.press("z")
  expect table.marks([middle, next]) == "✓-" and not table.is_joined(middle, next)
  expect table.tally() == untouched(:wide)
}

test "L draws nothing with chalk off, and turning chalk off forgets where it started a line" {
  table = sit_at_field_a()
  table.tab.focus(canvas())
  for (spike, keys) in [(132, "l"), (67, "l c l c c"), (132, "l l")] {
    table.point_at(table.tip(spike))
    for key in keys.words() { table.tab.press(key) }
  }

  expect not table.is_joined(132, 67)
}

test "B turns on Broad and chalk, B again leaves chalk on, and C turns off both" {
  set_time_limit(120s)
  table = sit_at_field_a()
  table.tab.focus(canvas())
  for key in ["b", "down", "enter"] { table.tab.press(key) }
  expect table.has_just_ticks([83, 67, 68, 82, 84, 103, 104])
  for key in ["b", "enter"] { table.tab.press(key) }
  expect table.pressed() == ["Chalk"] and table.status().starts_with("Chalk is on")
  expect table.marks([83]) == "?" and table.has_just_ticks([67, 68, 82, 84, 103, 104])
  for key in ["b", "c"] { table.tab.press(key) }
  expect not table.is_chalking() and table.pressed().is_empty()
  table.tab.press("c")
  expect table.pressed() == ["Chalk"] and table.tally() == untouched(:wide)
}

test "B works on the chalk's buttons, L still joins, and opening another dish turns Broad off" {
  set_time_limit(120s)
  table = sit_at_field_a()
  table.tab.press_in("Wipe", "shift+b")
  expect table.pressed() == ["Chalk", "Broad"] and table.status().starts_with("Broad is on")
  for spike in [132, 67] {
    table.point_at(table.tip(spike))
    table.tab.press_in(canvas(), "l")
  }

  expect table.is_joined(132, 67) and table.has_just_ticks([])
  table.tab.click("Dish 1, First Drop, 0 stars")
  expect table.pressed().is_empty()
}

test "a line that L has started outlasts turning Broad on or off, since chalk stays on" {
  set_time_limit(120s)
  table = sit_at_field_a()
  table.tab.focus(canvas())
  for (spike, keys) in [(132, each("c l b", "b l b")), (67, "l")] {
    table.point_at(table.tip(spike))
    for key in keys.words() { table.tab.press(key) }
  }

  expect table.is_joined(132, 67)
}

fn Table.hold_down(self, key: Str) {
  @tab.key_down(key)
  for _ in 0..3 { @tab.key_repeat(key) }
  @tab.key_up(key)
}

test "B and Z act once however long they're held, and Ctrl+Z undoes nothing" {
  set_time_limit(120s)
  table = sit_at_field_a()
  table.tab.focus(canvas())
  table.hold_down("b")
  expect table.pressed() == ["Chalk", "Broad"]
  for spike in [118, 130] { table.tap(spike) }
  ticks = round_118 + [129, 141, 142]
  expect table.has_just_ticks(ticks)
  table.tab.press("ctrl+z")
  expect table.has_just_ticks(ticks)

  table.hold_down("z")
  expect table.has_just_ticks(round_118) and table.status() == ticked
  table.tab.press("c")
  expect table.status() == "Chalk is off, so you can choose a spike again."
}
