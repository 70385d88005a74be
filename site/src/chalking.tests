// Marks, lines, Undo and Wipe on the page.
import test_tabs { css, wait }
import ./playing { Listener, canvas, chalk_up, cyan, sit_at_field_a, untouched }
import ./speaker { Speaker }
import ./stage
import ./vector { Vector }

with test_tabs, Speaker = Listener {}

test "clicks mark spikes for free, and Undo skips the marks of a spike that has got its number" {
  set_time_limit(120s)
  table = chalk_up()
  for spike in [58, 43, 100] { table.tap(spike) }
  expect table.is_chalking() and table.marks([58, 43, 100]) == "✓✓✓"
  table.tap(58)
  expect table.marks([58, 43, 100]) == "?✓✓"
  table.tap(58)
  table.tap(0)
  expect table.marks([58, 43, 100, 0]) == "-✓✓-" and table.status().starts_with("Chalk is on")
  expect table.tally() == untouched(:wide) and Speaker.play.calls.is_empty()

  table.tab.click("Chalk")
  table.tap(43)
  wait(1s)
  expect table.tally() == "1 of 4, 0 of 3, 100" and table.badge(43) == cyan
  expect not table.is_chalking() and table.marks([58, 43, 100]) == "--✓"
  for _ in 0..2 {
    table.tab.click("Undo")
    expect table.marks([58, 43, 100]) == "---" and table.tally() == "1 of 4, 0 of 3, 100"
  }
}

test "a right click changes a mark with chalk on or off, but not on the rim or a number" {
  set_time_limit(120s)
  table = sit_at_field_a()
  table.tap(100)
  if each(false, true) { table.tab.click("Chalk") }
  for spike in [58, 119, 119, 100, 0] { table.right_click(spike) }
  expect table.marks([58, 119, 100, 0]) == "✓?--" and table.tally() == "0 of 4, 1 of 3, 0"

  // Z works where Wipe has left the focus.
  table.tab.click("Wipe")
  expect table.marks([58, 119]) == "--"
  table.tab.press("z")
  expect table.marks([58, 119]) == "✓?"
}

test "the chalk goes when the search ends, and is off in the reveal and in the next field" {
  set_time_limit(120s)
  table = chalk_up()
  table.tap(100)
  table.tab.click("Give up and reveal")
  table.tab.press("c")
  table.right_click(119)
  expect table.marks([100, 119]) == "--" and not table.is_chalking()
  table.tap(93)
  expect table.tab.texts(css(".flaws [aria-pressed=true]")) == ["3 · missed"]

  table.tab.click("Pour this dish again")
  table.tab.press("c")
  expect table.is_chalking()
  table.tab.click("Dish 1, First Drop, 0 stars")
  expect table.tab.attribute("Chalk", "aria-pressed") == "false"
}

test "a drag joins two spikes or rubs their line out, and Undo brings back what was rubbed or wiped" {
  set_time_limit(120s)
  table = chalk_up()
  table.drag(132, 67)
  expect table.is_joined(132, 67) and table.marks([132, 67]) == "--"
  table.drag(0, 100)
  table.drag(67, 132)
  expect table.is_joined(0, 100) and not table.is_joined(132, 67)
  table.tab.click("Undo")
  expect table.is_joined(0, 100) and table.is_joined(132, 67)
  table.tab.click("Wipe")
  expect not table.is_joined(0, 100) and not table.is_joined(132, 67)
  table.tab.click("Undo")
  expect table.is_joined(0, 100) and table.is_joined(132, 67)

  // None of these is a change, so the next Undo takes back the line from 0.
  table.point_at(table.tip(100))
  table.tab.pointer_down()
  table.tab.point_at(canvas(), 1.0, 1.0)
  table.tab.pointer_up()
  table.point_at(stage.bowl_center + Vector { x: stage.bowl_radius(:wide) })
  table.tab.pointer_down()
  table.point_at(table.tip(100))
  table.tab.pointer_up()
  table.tab.click("Chalk")
  table.drag(100, 119)
  expect not table.is_joined(100, 119)
  table.tab.click("Undo")
  expect not table.is_joined(0, 100) and table.is_joined(132, 67)
  expect table.tally() == untouched(:wide) and Speaker.play.calls.is_empty()

  table.tab.click("Give up and reveal")
  expect not table.is_joined(132, 67)
}

test "a finger's line shows as it's dragged, with the light, but not after a pinch or a phone call" {
  set_time_limit(120s)
  table = chalk_up()
  (tab, from, to) = (table.tab, table.pixel(table.tip(132)), table.pixel(table.tip(67)))
  tab.finger_down(canvas(), from.x, from.y)
  wait(1s)
  unlit = table.color_at(table.tip(67)).r
  tab.finger_move(canvas(), to.x, to.y)
  wait(1s)
  expect table.is_joined(132, 67) and table.color_at(table.tip(67)).r > unlit + 20

  ending = each("lift", "pinch", "call")
  if ending == "pinch" {
    tab.finger_down(canvas(), from.x, from.y, finger: 2)
    tab.finger_up(finger: 2)
  }

  if ending == "call" { tab.cancel_touch() } else { tab.finger_up() }
  expect table.is_joined(132, 67) == (ending == "lift") and table.marks([132, 67]) == "--"
}
