// Choosing a dish. kept.tests has which search that resumes.
import test_tabs { css }
import ./playing { sit_down, untouched }

with test_tabs

test "choosing the dish that's being searched keeps it, and choosing another leaves the link" {
  table = sit_down(:pair, 1)
  table.tap(table.field.flaws[0].five)
  table.tab.click("Dish 2, Still Water, 0 stars, unfinished")
  expect table.tally() == "1 of 2, 0 of 3, 100"
  table.tab.click("Dish 6, The Island, 0 stars")
  expect table.tally() == untouched(:island)
  expect table.tab.texts(css("[aria-current=true] b")) == ["6"]
  expect not table.tab.address().contains("seed")
}

test "choosing the same dish once its search is over pours it again" {
  table = sit_down(:first, 1)
  table.tap(table.field.flaws[0].five)
  table.tab.click("Dish 1, First Drop, 3 stars")
  expect table.tally() == untouched(:first) and table.tab.is_visible("Hint")
}
