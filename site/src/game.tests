// Finds, misses and the end of a search, on the page.
import test_tabs { css }
import ./playing { gray, sit_down, untouched }

with test_tabs

test "a flaw scores once, whichever of its spikes is tapped first" {
  table = sit_down(:wide, 1)
  (one, other) = (table.field.flaws[0], table.field.flaws[1])
  expect table.tally() == untouched(:wide)
  table.tap(one.five)
  expect table.status() == "Five neighbors, and there's its seven! That's 100 points."
  table.tap(one.seven)
  table.tap(one.five)
  expect table.status().starts_with("You've found that flaw already.")
  expect table.tally() == "1 of 4, 0 of 3, 100"
  table.tap(other.seven)
  expect table.status() == "Seven neighbors, and there's its five! That's 100 points."
  expect table.tally() == "2 of 4, 0 of 3, 200"
}

test "a six costs one miss however often it's tapped, and the rim costs none" {
  table = sit_down(:first, 1)
  six = table.sixes()[0]
  table.tap(six)
  expect table.status() == "That one has six neighbors. 2 more misses end the search."
  table.tap(six)
  expect table.status() == "It still has six neighbors, but a spike only costs one miss."
  table.tap(0)
  expect table.status().starts_with("The small spikes at the rim are never flaws")
  expect table.tally() == "0 of 1, 1 of 3, 0"
  expect table.badge(six) == gray
}

test "the third miss ends the search, and later taps change nothing" {
  table = sit_down(:pair, 1)
  table.tap(table.field.flaws[1].five)
  for six in table.sixes()[..2] { table.tap(six) }
  expect table.status() == "That one has six neighbors. 1 more miss ends the search."
  table.tap(table.sixes()[2])
  expect table.status() == "That was the last miss. The broken ring marks the flaw that got away."
  expect table.tab.texts(css(".flaws button")) == ["1 · missed", "2 · found"]
  table.tap(table.field.flaws[0].five)
  table.tap(table.sixes()[3])
  expect table.tally() == "1 of 2, 3 of 3, 100"
  expect not table.tab.is_visible("Next dish")
}

test "clearing a dish leads to the next, which starts afresh" {
  table = sit_down(:pair, 1)
  table.tap(table.sixes()[0])
  for flaw in table.field.flaws { table.tap(flaw.seven) }
  expect table.status().starts_with("You found all 2 flaws!")
  table.tab.double_click("Next dish")
  expect table.tab.texts(css("h2")) == ["Dish 3 of 8 Deep Field"]
  expect table.tally() == untouched(:wide)
  expect table.status().starts_with("A wider dish")
}

test "the last dish has no next one, but can be poured again" {
  table = sit_down(:night, 1)
  for flaw in table.field.flaws { table.tap(flaw.five) }
  expect table.tally() == "7 of 7, 0 of 3, 700" and not table.tab.is_visible("Next dish")
  table.tab.click("Pour this dish again")
  expect table.tally() == untouched(:night)
}
