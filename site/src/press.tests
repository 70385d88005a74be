import test_tabs { css, wait }
import ./playing { canvas, sit_down, untouched }
import ./vector { Vector }

with test_tabs

const one_miss = "0 of 1, 1 of 3, 0"

test "a click may wobble or linger, but a mouse that's dragged only moves the light" {
  table = sit_down(:first, 1)
  tab = table.tab
  at = table.pixel(table.tip(table.sixes()[0]))
  for (x, y) in [(16.0, 0.0), (0.0, 16.0)] {
    tab.point_at(canvas(), at.x, at.y)
    tab.pointer_down()
    tab.point_at(canvas(), at.x + x, at.y + y)
    tab.point_at(canvas(), at.x, at.y)
    tab.pointer_up()
    expect table.tally() == untouched(:first)
  }

  tab.pointer_down()
  tab.point_at(canvas(), at.x + 6.0, at.y + 6.0)
  wait(2s)
  tab.pointer_up()
  expect table.tally() == one_miss
}

test "a finger may wobble, and take most of half a second" {
  table = sit_down(:first, 1)
  at = table.pixel(table.tip(table.sixes()[0]))
  for _ in 0..2 {
    table.tab.finger_down(canvas(), at.x, at.y)
    table.tab.finger_move(canvas(), at.x + 6.0, at.y + 6.0)
    wait(400ms)
    table.tab.finger_up()
  }

  expect table.tally() == one_miss
}

test "a pinch isn't a tap, whichever finger lifts first" {
  (first, second) = each((1, 2), (2, 1))
  table = sit_down(:first, 1)
  table.touch(table.sixes()[1])
  for finger in [1, 2] {
    at = table.pixel(table.tip(table.sixes()[finger]))
    table.tab.finger_down(canvas(), at.x, at.y, finger: finger)
  }

  table.tab.finger_up(finger: first)
  table.tab.finger_up(finger: second)
  expect table.tally() == untouched(:first) and table.is_ringed(table.sixes()[1])
}

test "a press that begins beside the dish isn't a tap, even after one that left it" {
  table = sit_down(:first, 1)
  tab = table.tab
  six = table.tip(table.sixes()[0])
  table.point_at(six)
  tab.pointer_down()
  tab.hover(css("h1"))
  tab.pointer_up()
  tab.pointer_down()
  table.point_at(six)
  tab.pointer_up()
  expect table.tally() == untouched(:first)
  table.tap_at(six)
  expect table.tally() == one_miss
}

test "a finger that comes down on a five finds it, though it rolls as it lifts" {
  table = sit_down(:night, 1)
  table.tab.resize(390, 760)
  at = table.pixel(table.tip(table.field.flaws[0].five))
  for _ in 0..2 {
    table.tab.finger_down(canvas(), at.x, at.y)
    table.tab.finger_move(canvas(), at.x + 2.0, at.y - 8.0)
    table.tab.finger_up()
  }

  expect table.tally() == "1 of 7, 0 of 3, 100"
}

test "a tap counts for the spike that it came down on, whichever way it wobbles" {
  set_time_limit(120s)
  (is_finger, on_five) = (each(true, false), each(true, false))
  table = sit_down(:night, 2)
  tab = table.tab
  tab.resize(320, 640)
  for i, flaw in table.field.flaws {
    from = table.pixel(table.tip(if on_five { flaw.five } else { flaw.seven }))
    to = from + Vector.at_angle(F64(i) * 0.9) * 11.0
    if is_finger {
      for _ in 0..2 {
        tab.finger_down(canvas(), from.x, from.y)
        tab.finger_move(canvas(), to.x, to.y)
        tab.finger_up()
      }
    } else {
      tab.point_at(canvas(), from.x, from.y)
      tab.pointer_down()
      tab.point_at(canvas(), to.x, to.y)
      tab.pointer_up()
    }
  }

  expect table.tally() == "7 of 7, 0 of 3, 700"
}

test "a right click isn't a tap" {
  table = sit_down(:first, 1)
  table.tab.right_click(canvas())
  expect table.status().starts_with("Nearly every spike has six neighbors.")
  table.tab.click(canvas())
  expect not table.status().contains("Nearly every spike has six neighbors.")
}
