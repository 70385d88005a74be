// The page as a whole.
import test_tabs { css, wait }
import ./playing { canvas, sit_down, untouched }

with test_tabs

test "the whole dish fits the window, and a tap still lands on its spike after a resize" {
  set_time_limit(120s)
  (width, height) = each((320, 640), (390, 760), (740, 360), (700, 640), (820, 1100), (1366, 650))
  table = sit_down(:pair, 1)
  table.tab.resize(width, height)
  wait(500ms)
  box = table.tab.bounding_box(canvas())
  expect box.y >= 0.0 and box.y + box.height <= F64(height) and box.width.is_near(box.height, 1.0)
  expect not table.tab.overflows_horizontally(css("html"))
  for flaw in table.field.flaws { table.tap(flaw.five) }
  expect table.tally() == "2 of 2, 0 of 3, 200"
  expect not table.tab.overflows_horizontally(css("html"))
}

test "random steps never break the page" {
  set_time_limit(120s)
  sit_down(:first, 1).tab.run_random_steps(60)
}

test "nothing of a large dish's search is carried into a small one" {
  table = sit_down(:night, 1)
  table.tab.click("Hint")
  table.tap(table.sixes().max() else panic("no sixes"))
  table.tab.press("up")
  table.tab.click("Dish 1, First Drop, 0 stars")
  wait(2s)
  expect table.tally() == untouched(:first)
  table.tab.click(canvas())
  expect not table.status().starts_with("Nearly every spike")
}
