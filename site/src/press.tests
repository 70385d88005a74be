// What counts as a tap, and for which spike.
import math { tau }
import test_tabs { css, wait }
import ./playing {
  Table, canvas, chalk_up, pink, sit_at_field_a, sit_down, untouched, wait_for_lines,
}
import ./vector { Vector }

with test_tabs

const one_miss = "0 of 1, 1 of 3, 0"

test "a click may wobble or linger, but a mouse that's dragged only moves the light" {
  table = sit_down(:first, 1)
  tab = table.tab
  at = table.pixel(table.tip(table.sixes()[0]))
  for (x, y) in [(16.0, 0.0), (0.0, 16.0)] {
    tab.point_at(canvas(), at.x, at.y)
    tab.pointer_down()
    tab.point_at(canvas(), at.x + x, at.y + y)
    tab.point_at(canvas(), at.x, at.y)
    tab.pointer_up()
    expect table.tally() == untouched(:first)
  }

  tab.pointer_down()
  tab.point_at(canvas(), at.x + 6.0, at.y + 6.0)
  wait(2s)
  tab.pointer_up()
  expect table.tally() == one_miss
}

test "a finger may wobble, and take most of half a second" {
  table = sit_down(:first, 1)
  at = table.pixel(table.tip(table.sixes()[0]))
  for _ in 0..2 {
    table.tab.finger_down(canvas(), at.x, at.y)
    table.tab.finger_move(canvas(), at.x + 6.0, at.y + 6.0)
    wait(400ms)
    table.tab.finger_up()
  }

  expect table.tally() == one_miss
}

test "a pinch isn't a tap, whichever finger lifts first" {
  (first, second) = each((1, 2), (2, 1))
  table = sit_down(:first, 1)
  table.touch(table.sixes()[1])
  for finger in [1, 2] {
    at = table.pixel(table.tip(table.sixes()[finger]))
    table.tab.finger_down(canvas(), at.x, at.y, finger: finger)
  }

  table.tab.finger_up(finger: first)
  table.tab.finger_up(finger: second)
  expect table.tally() == untouched(:first) and table.is_ringed(table.sixes()[1])
}

test "a press that begins beside the dish isn't a tap, even after one that left it" {
  table = sit_down(:first, 1)
  tab = table.tab
  six = table.tip(table.sixes()[0])
  table.point_at(six)
  tab.pointer_down()
  tab.hover(css("h1"))
  tab.pointer_up()
  tab.pointer_down()
  table.point_at(six)
  tab.pointer_up()
  expect table.tally() == untouched(:first)
  table.tap_at(six)
  expect table.tally() == one_miss
}

test "a finger that comes down on a five finds it, though it rolls as it lifts" {
  table = sit_down(:night, 1)
  table.tab.resize(390, 760)
  at = table.pixel(table.tip(table.field.flaws[0].five))
  for _ in 0..2 {
    table.tab.finger_down(canvas(), at.x, at.y)
    table.tab.finger_move(canvas(), at.x + 2.0, at.y - 8.0)
    table.tab.finger_up()
  }

  expect table.tally() == "1 of 7, 0 of 3, 100"
}

test "a tap counts for the spike that it came down on, whichever way it wobbles" {
  set_time_limit(120s)
  (is_finger, on_five) = (each(true, false), each(true, false))
  table = sit_down(:night, 2)
  tab = table.tab
  tab.resize(320, 640)
  for i, flaw in table.field.flaws {
    from = table.pixel(table.tip(if on_five { flaw.five } else { flaw.seven }))
    to = from + Vector.at_angle(F64(i) * 0.9) * 11.0
    if is_finger {
      for _ in 0..2 {
        tab.finger_down(canvas(), from.x, from.y)
        tab.finger_move(canvas(), to.x, to.y)
        tab.finger_up()
      }
    } else {
      tab.point_at(canvas(), from.x, from.y)
      tab.pointer_down()
      tab.point_at(canvas(), to.x, to.y)
      tab.pointer_up()
    }
  }

  expect table.tally() == "7 of 7, 0 of 3, 700"
}

test "a right click isn't a tap" {
  table = sit_down(:first, 1)
  table.tab.right_click(canvas())
  expect table.status().starts_with("Nearly every spike has six neighbors.")
  table.tab.click(canvas())
  expect not table.status().contains("Nearly every spike has six neighbors.")
}

test "a finger's tap counts, but not its drag, rest or pinch, or a touch that's interrupted" {
  is_ringed = each(false, true)
  table = sit_down(:first, 1)
  (tab, six) = (table.tab, table.sixes()[0])
  if is_ringed { table.touch(six) }
  at = table.pixel(table.tip(six))
  tab.finger_down(canvas(), at.x, at.y)
  tab.finger_move(canvas(), at.x + 80.0, at.y)
  tab.finger_move(canvas(), at.x, at.y)
  tab.finger_up()

  tab.finger_down(canvas(), at.x, at.y)
  wait(1s)
  tab.finger_up()

  tab.finger_down(canvas(), at.x, at.y)
  tab.finger_down(canvas(), at.x + 80.0, at.y, finger: 2)
  tab.finger_up(finger: 2)
  tab.finger_up()

  tab.finger_down(canvas(), at.x, at.y)
  tab.cancel_touch()
  expect table.tally() == untouched(:first) and table.is_ringed(six) == is_ringed

  if is_ringed { table.touch(six) } else { table.touch_twice(six) }
  expect table.tally() == "0 of 1, 1 of 3, 0"
}

test "a resting finger marks nothing, and nor does the keyboard's call for the menu" {
  table = sit_at_field_a()
  if each(false, true) { table.tab.click("Chalk") }
  at = table.pixel(table.tip(100))
  table.tab.finger_down(canvas(), at.x, at.y)
  wait(1s)
  table.tab.finger_up()
  table.tab.press_in(canvas(), "shift+f10")
  expect table.tab.stored_keys(:local).is_empty()
  table.right_click(100)
  expect table.tab.stored_keys(:local) == ["search/3/29"]
}

test "a press that began as chalk doesn't end as a guess" {
  table = chalk_up()
  table.point_at(table.tip(100))
  table.tab.pointer_down()
  table.tab.press("c")
  table.tab.pointer_up()
  expect not table.is_chalking() and table.tally() == untouched(:wide)
}

test "the aim stays on the spike that's pressed, until the press becomes a drag" {
  table = sit_down(:wide, 1)
  pressed = table.sixes()[0]
  next = table.field.mesh.neighbors[pressed][0]
  (from, step) = (table.tip(pressed) + Vector { y: 0.24 }, table.tip(next) - table.tip(pressed))
  table.point_at(from + step * 0.42)
  table.tab.pointer_down()
  table.point_at(from + step * 0.58)
  wait(500ms)
  expect table.is_aimed_at(pressed) and not table.is_aimed_at(next)
  table.point_at(from + step)
  wait(500ms)
  expect table.is_aimed_at(next) and not table.is_aimed_at(pressed)
}

test "a tap on the top of a found flaw's number isn't a miss" {
  table = sit_down(:pair, 1)
  flaw = table.field.flaws[1]
  table.tap(flaw.seven)
  wait(1s)
  top = table.tip(flaw.five) + Vector { y: -0.22 }
  expect table.color_at(top) == pink
  table.tap_at(top)
  expect table.tally() == "1 of 2, 0 of 3, 100"
}

// Taps all round the edge of a spike's number.
fn tap_round_number(table: Table, spike: Int, after_each: fn()) {
  for step in 0..8 {
    table.tap_at(table.tip(spike) + Vector.at_angle(F64(step) * tau / 8.0) * 0.25)
    after_each()
  }
}

test "every part of a number that's shown belongs to its own spike" {
  set_time_limit(4m)
  table = sit_down(:shiver, 373)
  (flaws, six) = (table.field.flaws, table.sixes()[0])
  for spike in [six, flaws[0].five, flaws[1].seven] { table.tap(spike) }
  wait(1s)
  for spike in [flaws[0].five, flaws[0].seven, flaws[1].five, flaws[1].seven] {
    tap_round_number(table, spike, () => {
      expect table.status().starts_with("You've found that flaw already.")
    })
  }

  tap_round_number(table, six, () => {
    expect table.status().starts_with("It still has six neighbors")
  })

  table.tab.click("Give up and reveal")
  wait_for_lines()
  for spike in [flaws[2].five, flaws[2].seven] {
    tap_round_number(table, spike, () => {
      expect table.tab.texts(css(".flaws [aria-pressed=true]")) == ["3 · missed"]
      table.tap(flaws[0].five)
    })
  }
}
