import test_tabs { wait }
import ./playing { canvas, sit_down }

with test_tabs

test "the touch that ends a search on a small phone doesn't pour the next field too" {
  set_time_limit(120s)
  table = sit_down(:night, 1)
  table.tab.resize(375, 553)
  for flaw in table.field.flaws { table.touch(flaw.five) }
  wait(1s)
  expect table.tally() == "7 of 7, 0 of 3, 700"
}

test "nor does a space bar that's held a little long" {
  table = sit_down(:first, 1)
  table.point_at(table.tip(table.field.flaws[0].five))
  table.tab.focus(canvas())
  table.tab.key_down("space")
  wait(600ms)
  table.tab.key_repeat("space")
  table.tab.key_up("space")
  expect table.tally() == "1 of 1, 0 of 3, 100"
}
