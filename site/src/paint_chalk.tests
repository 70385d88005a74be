// Chalk on the page.
import test_tabs { css, wait }
import ./playing { Listener, Table, canvas, confirm_message, cyan, gray, sit_at_field_a, sit_at_phone, untouched }
import ./speaker { Speaker }
import ./stage

with test_tabs, Speaker = Listener {}

fn chalk_up() -> Table {
  table = sit_at_field_a()
  table.tab.click("Chalk")
  table
}

test "clicks mark spikes for free, and Undo skips the marks of a spike that has got its number" {
  set_time_limit(120s)
  table = chalk_up()
  for spike in [58, 43, 100] { table.tap(spike) }
  expect table.is_chalking() and table.marks([58, 43, 100]) == "✓✓✓"
  table.tap(58)
  expect table.marks([58, 43, 100]) == "?✓✓"
  table.tap(58)
  table.tap(0)
  expect table.marks([58, 43, 100, 0]) == "-✓✓-" and table.status().starts_with("Chalk is on")
  expect table.tally() == untouched(:wide) and Speaker.play.calls.is_empty()

  table.tab.click("Chalk")
  table.tap(43)
  wait(1s)
  expect table.tally() == "1 of 4, 0 of 3, 100" and table.badge(43) == cyan
  expect not table.is_chalking() and table.marks([58, 43, 100]) == "--✓"
  for _ in 0..2 {
    table.tab.click("Undo")
    expect table.marks([58, 43, 100]) == "---" and table.tally() == "1 of 4, 0 of 3, 100"
  }
}

test "chalk takes a finger's ring away and needs none, and a marked spike plays as any other" {
  set_time_limit(120s)
  table = sit_at_phone()
  table.tab.resize(390, 800, pixel_ratio: 3.0)
  table.touch(47)
  expect table.is_ringed(47)
  table.tab.tap("Chalk")
  expect not table.is_ringed(47) and table.status() != confirm_message
  table.touch(47)
  expect table.marks([47]) == "✓"

  table.tab.tap("Chalk")
  table.touch(47)
  expect table.marks([47]) == "✓" and table.brightness_at(table.tip(47) - Vector { y: 0.34 }) == 765
  expect table.tally() == untouched(:night) and table.status() == confirm_message
  table.touch(47)
  wait(1s)
  expect table.tally() == "0 of 7, 1 of 3, 0" and table.badge(47) == gray
  expect table.marks([47]) == "-"
}

test "a right click changes a mark with chalk on or off, but not on the rim or a number" {
  set_time_limit(120s)
  table = sit_at_field_a()
  table.tap(100)
  if each(false, true) { table.tab.click("Chalk") }
  for spike in [58, 119, 119, 100, 0] { table.right_click(spike) }
  expect table.marks([58, 119, 100, 0]) == "✓?--" and table.tally() == "0 of 4, 1 of 3, 0"

  // Z works where Wipe has left the focus.
  table.tab.click("Wipe")
  expect table.marks([58, 119]) == "--"
  table.tab.press("z")
  expect table.marks([58, 119]) == "✓?"
}

test "a press that began as chalk doesn't end as a guess" {
  table = chalk_up()
  table.point_at(table.tip(100))
  table.tab.pointer_down()
  table.tab.press("c")
  table.tab.pointer_up()
  expect not table.is_chalking() and table.tally() == untouched(:wide)
}

test "the chalk goes when the search ends, and is off in the reveal and in the next field" {
  set_time_limit(120s)
  table = chalk_up()
  table.tap(100)
  table.tab.click("Give up and reveal")
  table.tab.press("c")
  table.right_click(119)
  expect table.marks([100, 119]) == "--" and not table.is_chalking()
  table.tap(93)
  expect table.tab.texts(css(".flaws [aria-pressed=true]")) == ["3 · missed"]

  table.tab.click("Pour this dish again")
  table.tab.press("c")
  expect table.is_chalking()
  table.tab.click("Dish 1, First Drop, 0 stars")
  expect table.tab.attribute("Chalk", "aria-pressed") == "false"
}

test "a mark is the same on a five, a seven and a six, near the light or far, and spares the tips" {
  set_time_limit(120s)
  table = chalk_up()
  (taps, inked) = each((1, Vector { x: -0.05, y: 0.55 }), (2, Vector { y: 0.2 }))
  spikes = [58, 43, 100]
  tips =
    spikes.flat_map(spike => table.field.mesh.rings[spike] + [spike]).map(spike => table.tip(spike))
  for spike in spikes { table.tap(spike) }
  table.tab.click("Wipe")
  table.point_at(table.tip(0))
  wait(2s)
  before = tips.map(tip => table.color_at(tip))

  for spike in spikes {
    for _ in 0..taps { table.tap(spike) }
  }

  table.point_at(table.tip(0))
  wait(2s)
  expect spikes.all(spike => table.color_at(table.tip(spike) + inked) == playing.green)
  expect tips.map(tip => table.color_at(tip)) == before
}

test "on a phone, the four buttons are in sight with the whole dish, even under a long message" {
  table = sit_at_phone()
  table.tab.tap("Hint")
  for target in [canvas(), "Chalk", "Broad", "Undo", "Wipe"] {
    box = table.tab.bounding_box(target)
    expect box.y >= 0.0 and box.y + box.height <= 800.0 and box.x + box.width <= 390.0
  }

  expect table.tab.texts(css(".aside b")) == ["Chalk", "Broad", "Undo", "Wipe"]
}

test "a drag joins two spikes or rubs their line out, and Undo brings back what was rubbed or wiped" {
  set_time_limit(120s)
  table = chalk_up()
  table.drag(132, 67)
  expect table.is_joined(132, 67) and table.marks([132, 67]) == "--"
  table.drag(0, 100)
  table.drag(67, 132)
  expect table.is_joined(0, 100) and not table.is_joined(132, 67)
  table.tab.click("Undo")
  expect table.is_joined(0, 100) and table.is_joined(132, 67)
  table.tab.click("Wipe")
  expect not table.is_joined(0, 100) and not table.is_joined(132, 67)
  table.tab.click("Undo")
  expect table.is_joined(0, 100) and table.is_joined(132, 67)

  // None of these is a change, so the next Undo takes back the line from 0.
  table.point_at(table.tip(100))
  table.tab.pointer_down()
  table.tab.point_at(canvas(), 1.0, 1.0)
  table.tab.pointer_up()
  table.point_at(stage.bowl_center + Vector { x: stage.bowl_radius(:wide) })
  table.tab.pointer_down()
  table.point_at(table.tip(100))
  table.tab.pointer_up()
  table.tab.click("Chalk")
  table.drag(100, 119)
  expect not table.is_joined(100, 119)
  table.tab.click("Undo")
  expect not table.is_joined(0, 100) and table.is_joined(132, 67)
  expect table.tally() == untouched(:wide) and Speaker.play.calls.is_empty()

  table.tab.click("Give up and reveal")
  expect not table.is_joined(132, 67)
}

test "a finger's line shows as it's dragged, with the light, but not after a pinch or a phone call" {
  set_time_limit(120s)
  table = chalk_up()
  (tab, from, to) = (table.tab, table.pixel(table.tip(132)), table.pixel(table.tip(67)))
  tab.finger_down(canvas(), from.x, from.y)
  wait(1s)
  unlit = table.color_at(table.tip(67)).r
  tab.finger_move(canvas(), to.x, to.y)
  wait(1s)
  expect table.is_joined(132, 67) and table.color_at(table.tip(67)).r > unlit + 20

  ending = each("lift", "pinch", "call")
  if ending == "pinch" {
    tab.finger_down(canvas(), from.x, from.y, finger: 2)
    tab.finger_up(finger: 2)
  }

  if ending == "call" { tab.cancel_touch() } else { tab.finger_up() }
  expect table.is_joined(132, 67) == (ending == "lift") and table.marks([132, 67]) == "--"
}

test "a line leaves the tips that it passes as they were" {
  table = chalk_up()
  row = [144, 132, 119, 104]
  table.drag(144, 104)
  wait(2s)
  expect table.is_joined(144, 104)
  lined = row.map(spike => table.color_at(table.tip(spike)))
  table.tab.press("z")
  expect not table.is_joined(144, 104)
  expect row.map(spike => table.color_at(table.tip(spike))) == lined
}

test "the keys turn chalk on, tick a spike, join it to the next and take that back" {
  set_time_limit(120s)
  table = sit_at_field_a()
  middle = stage.middle_spike(table.field.mesh) else panic("no spikes")
  next = stage.spike_toward(table.field.mesh, middle, Vector { x: 1.0 })
  table.tab.focus(canvas())
  for key in ["c", "down", "enter", "l", "right", "l", "up"] { table.tab.press(key) }
  expect table.marks([middle, next]) == "✓-" and table.is_joined(middle, next)
  table.tab.press("z")
  expect table.marks([middle, next]) == "✓-" and not table.is_joined(middle, next)
  expect table.tally() == untouched(:wide)
}

test "L draws nothing with chalk off, and turning chalk off forgets where it started a line" {
  table = sit_at_field_a()
  table.tab.focus(canvas())
  for (spike, keys) in [(132, "l"), (67, "l c l c c"), (132, "l l")] {
    table.point_at(table.tip(spike))
    for key in keys.words() { table.tab.press(key) }
  }

  expect not table.is_joined(132, 67)
}

test "a resting finger marks nothing, and nor does the keyboard's call for the menu" {
  table = sit_at_field_a()
  if each(false, true) { table.tab.click("Chalk") }
  at = table.pixel(table.tip(100))
  table.tab.finger_down(canvas(), at.x, at.y)
  wait(1s)
  table.tab.finger_up()
  table.tab.press_in(canvas(), "shift+f10")
  expect table.tab.stored_keys(:local).is_empty()
  table.right_click(100)
  expect table.tab.stored_keys(:local) == ["search/3/29"]
}
