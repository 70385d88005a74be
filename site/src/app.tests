// The page as a whole.
import test_tabs { css, wait }
import ./playing { canvas, gold, sit_down, untouched }
import ./rows { extra_row }

with test_tabs

test "the first field in README.md plays as it says" {
  table = sit_down(:first, 1)
  table.tab.click("Hint")
  wait(2s)

  // The row comes from the lower right, and its arrow stops just short of the fourth spike.
  row = extra_row(table.field, table.field.flaws[0]).spikes.map(spike => table.tip(spike))
  expect row.size == 6 and row[0].x > 2.0 and row[0].y > 2.0
  expect table.color_at(row[2] * 0.5 + row[3] * 0.5) == gold and table.color_at(row[3]) != gold
  expect row[5].y < 0.0 and row[5].length() < 1.0
  table.tap_at(row[5])
  expect table.status() == "You found the flaw! That's 2 stars, with one lost for taking a hint."
  table.tab.click("Next dish")
  expect table.tally() == "0 of 2, 0 of 3, 0"
}

test "the whole dish fits the window, and a tap still lands on its spike after a resize" {
  set_time_limit(120s)
  (width, height) = each((320, 640), (390, 760), (740, 360), (700, 640), (820, 1100), (1366, 650))
  table = sit_down(:pair, 1)
  table.tab.resize(width, height)
  wait(500ms)
  box = table.tab.bounding_box(canvas())
  expect box.y >= 0.0 and box.y + box.height <= F64(height) and box.width.is_near(box.height, 1.0)
  expect not table.tab.overflows_horizontally(css("html"))
  for flaw in table.field.flaws { table.tap(flaw.five) }
  expect table.tally() == "2 of 2, 0 of 3, 200"
  expect not table.tab.overflows_horizontally(css("html"))
}

test "random steps never break the page" {
  set_time_limit(120s)
  sit_down(:first, 1).tab.run_random_steps(60)
}

test "nothing of a large dish's search is carried into a small one" {
  table = sit_down(:night, 1)
  table.tab.click("Hint")
  table.tap(table.sixes().max() else panic("no sixes"))
  table.tab.press("up")
  table.tab.click("Dish 1, First Drop, 0 stars")
  wait(2s)
  expect table.tally() == untouched(:first)
  table.tab.click(canvas())
  expect not table.status().starts_with("Nearly every spike")
}
