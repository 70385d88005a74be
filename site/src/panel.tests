// What stays in sight, and what a stray second press can't do when a search ends.
import test_tabs { css, wait }
import ./playing { Table, canvas, sit_at_phone, sit_down }

with test_tabs

test "the touch that ends a search on a small phone doesn't pour the next field too" {
  set_time_limit(120s)
  table = sit_down(:night, 1)
  table.tab.resize(375, 553)
  for flaw in table.field.flaws { table.touch_twice(flaw.five) }
  wait(1s)
  expect table.tally() == "7 of 7, 0 of 3, 700"
}

test "nor does an Enter that's held a little long" {
  table = sit_down(:first, 1)
  table.point_at(table.tip(table.field.flaws[0].five))
  table.tab.focus(canvas())
  table.tab.key_down("enter")
  wait(600ms)
  table.tab.key_repeat("enter")
  table.tab.key_up("enter")
  expect table.tally() == "1 of 1, 0 of 3, 100"
}

test "a double click on giving up doesn't skip the reveal" {
  table = sit_down(:wide, 1)
  table.tab.double_click("Give up and reveal")
  expect table.status()
    == "Here's what was hiding. The broken rings mark the 4 flaws that got away."
}

type Way = touch | third_miss | double_click | enter_twice | held_enter | give_up | give_up_by_key

fn end_search(table: Table, way: Way) {
  (tab, five) = (table.tab, table.field.flaws[0].five)
  table.point_at(table.tip(five))
  match way {
    :touch => table.touch_twice(five)
    :third_miss => for six in table.sixes()[..3] { table.touch_twice(six) }
    :double_click => tab.double_click(canvas())
    :enter_twice => for _ in 0..2 { tab.press("enter") }
    :held_enter => {
      tab.key_down("enter")
      tab.key_repeat("enter")
      tab.key_up("enter")
    }
    :give_up => tab.tap("Give up and reveal")
    :give_up_by_key => {
      tab.focus("Give up and reveal")
      for _ in 0..2 { tab.press("enter") }
    }
  }
}

test "however a search ends, its reveal is all in sight, and Tab leads on from there" {
  set_time_limit(120s)
  (width, height) = each((320, 480), (568, 320), (1280, 800))
  table = sit_down(:first, 1)
  table.tab.resize(width, height)
  table.tab.focus(canvas())
  end_search(table, Way.all[each(0..7)])
  wait(1s)
  expect table.tab.is_visible("The extra row")
  box = table.tab.bounding_box(canvas())
  expect box.y > -1.0 and box.y + box.height < F64(height) + 1.0
  table.tab.press("tab")
  expect table.tab.is_focused(css(".actions .primary"))
}

test "on a phone, the four buttons are in sight with the whole dish, even under a long message" {
  table = sit_at_phone()
  table.tab.tap("Hint")
  for target in [canvas(), "Chalk", "Broad", "Undo", "Wipe"] {
    box = table.tab.bounding_box(target)
    expect box.y >= 0.0 and box.y + box.height <= 800.0 and box.x + box.width <= 390.0
  }

  expect table.tab.texts(css(".aside b")) == ["Chalk", "Broad", "Undo", "Wipe"]
}

test "the four buttons fit one row of a narrow panel, and stay put when Broad comes on" {
  set_time_limit(120s)
  (width, height) = each((320, 640), (360, 740), (390, 800), (740, 360), (1280, 800))
  table = sit_down(:first, 1)
  table.tab.resize(width, height)
  table.tab.click("Chalk")
  labels = ["Chalk", "Broad", "Undo", "Wipe"]
  before = labels.map(label => table.tab.bounding_box(label))
  table.tab.click("Broad")
  expect labels.map(label => table.tab.bounding_box(label)) == before
  expect before.all(box => box.y == before[0].y and box.width >= 44.0)
  for target in [css("html"), css(".tools")] { expect not table.tab.overflows_horizontally(target) }
}
