import test_tabs { css, wait }
import ./playing { canvas, cyan, gold, gray, pink, sit_at_field_a, sit_down, untouched }
import ./rows
import ./vector { Vector }

with test_tabs

test "a flaw scores once, whichever of its spikes is tapped first" {
  table = sit_down(:wide, 1)
  (one, other) = (table.field.flaws[0], table.field.flaws[1])
  expect table.tally() == untouched(:wide)
  table.tap(one.five)
  expect table.status() == "Five neighbors, and there's its seven! That's 100 points."
  table.tap(one.seven)
  table.tap(one.five)
  expect table.status().starts_with("You've found that flaw already.")
  expect table.tally() == "1 of 4, 0 of 3, 100"
  table.tap(other.seven)
  expect table.status() == "Seven neighbors, and there's its five! That's 100 points."
  expect table.tally() == "2 of 4, 0 of 3, 200"
}

test "a flaw is marked once it's found, with a line to each neighbor, and the others stay hidden" {
  table = sit_down(:pair, 1)
  (found, hidden) = (table.field.flaws[1], table.field.flaws[0])
  expect table.badge(found.five) != pink
  table.tap(found.seven)
  wait(1s)
  expect table.badge(found.five) == pink and table.badge(found.seven) == cyan
  expect table.badge(hidden.five) != pink and table.badge(hidden.seven) != cyan
  for (spike, color) in [(found.five, pink), (found.seven, cyan)] {
    for neighbor in table.field.mesh.rings[spike] {
      if found.has(neighbor) { continue }
      expect table.color_at(table.tip(spike) * 0.3 + table.tip(neighbor) * 0.7) == color
    }
  }
}

test "a six costs one miss however often it's tapped, and the rim costs none" {
  table = sit_down(:first, 1)
  six = table.sixes()[0]
  table.tap(six)
  expect table.status() == "That one has six neighbors. 2 more misses end the search."
  table.tap(six)
  expect table.status() == "It still has six neighbors, but a spike only costs one miss."
  table.tap(0)
  expect table.status().starts_with("The small spikes at the rim are never flaws")
  expect table.tally() == "0 of 1, 1 of 3, 0"
  expect table.badge(six) == gray
}

test "the third miss ends the search, and later taps change nothing" {
  table = sit_down(:pair, 1)
  table.tap(table.field.flaws[1].five)
  for six in table.sixes()[..2] { table.tap(six) }
  expect table.status() == "That one has six neighbors. 1 more miss ends the search."
  table.tap(table.sixes()[2])
  expect table.status() == "That was the last miss. The broken ring marks the flaw that got away."
  expect table.tab.texts(css(".flaws button")) == ["1 · missed", "2 · found"]
  table.tap(table.field.flaws[0].five)
  table.tap(table.sixes()[3])
  expect table.tally() == "1 of 2, 3 of 3, 100"
  expect not table.tab.is_visible("Next dish")
}

test "clearing a dish leads to the next, which starts afresh" {
  table = sit_down(:pair, 1)
  table.tap(table.sixes()[0])
  for flaw in table.field.flaws { table.tap(flaw.seven) }
  expect table.status().starts_with("You found all 2 flaws!")
  table.tab.double_click("Next dish")
  expect table.tab.texts(css("h2")) == ["Dish 3 of 8 Deep Field"]
  expect table.tally() == untouched(:wide)
  expect table.status().starts_with("A wider dish")
}

test "the last dish has no next one, but can be poured again" {
  table = sit_down(:night, 1)
  for flaw in table.field.flaws { table.tap(flaw.five) }
  expect table.tally() == "7 of 7, 0 of 3, 700" and not table.tab.is_visible("Next dish")
  table.tab.click("Pour this dish again")
  expect table.tally() == untouched(:night)
}

test "a double click on giving up doesn't skip the reveal" {
  table = sit_down(:wide, 1)
  table.tab.double_click("Give up and reveal")
  expect table.status()
    == "Here's what was hiding. The broken rings mark the 4 flaws that got away."
}

test "a hint draws the start of a row that leads to a flaw, and halves only that flaw's points" {
  table = sit_down(:wide, 1)
  row = rows.extra_row(table.field, table.field.flaws[1]).spikes
  table.tap(table.field.flaws[0].five)
  expect table.color_at(table.tip(row[1])) != gold
  table.tab.click("Hint")
  wait(1s)
  table.tab.click("Hint")
  wait(2s)
  expect table.status().ends_with("That flaw is now worth 50 points.")
  expect table.color_at(table.tip(row[1])) == gold
  expect table.color_at(table.tip(row[row.size - 2])) != gold

  table.tap(row[row.size - 1])
  expect table.status().ends_with("That's 50 points.")
  table.tap(table.field.flaws[2].five)
  wait(1s)
  expect table.tally() == "3 of 4, 0 of 3, 250"
  expect table.color_at(table.tip(row[1])) != gold
}

test "a hint still shows when its row is only one step long, and doesn't reach the five" {
  table = sit_down(:first, 8)
  row = rows.extra_row(table.field, table.field.flaws[0]).spikes
  expect row.size == 2
  table.tab.click("Hint")
  wait(2s)
  expect table.color_at(table.tip(row[0]) * 0.7 + table.tip(row[1]) * 0.3) == gold
  expect table.color_at(table.tip(row[1])) != gold
}

test "a hint doesn't start on another flaw, though the reveal shows its row from there" {
  set_time_limit(120s)
  table = sit_at_field_a()
  expect rows.extra_row(table.field, table.field.flaws[0]).spikes
    == [144, 132, 119, 104, 83, 67, 58]
  expect table.field.mesh.neighbor_count(144) == 7
  is_found = each(false, true)
  if is_found { table.tap(144) }
  first_step = [0.0, 0.4, 0.6].map(share => table.tip(144) * (1.0 - share) + table.tip(132) * share)

  table.tab.click("Hint")
  wait(2s)
  expect table.status()
    == "The gold row is an extra one, and it goes on past the arrow. Follow it, and count before you tap. That flaw is now worth 50 points."
  expect [132, 119, 104].all(spike => table.color_at(table.tip(spike)) == gold)
  expect first_step.all(place => table.color_at(place) != gold)
  expect table.color_at(table.tip(67)) != gold

  table.tab.click("Give up and reveal")
  wait(5s)
  expect first_step[1..].all(place => table.color_at(place) == gold)
}

test "the whole dish fits the window, and a tap still lands on its spike after a resize" {
  set_time_limit(120s)
  (width, height) = each((320, 640), (390, 760), (740, 360), (700, 640), (820, 1100), (1366, 650))
  table = sit_down(:pair, 1)
  table.tab.resize(width, height)
  wait(500ms)
  box = table.tab.bounding_box(canvas())
  expect box.y >= 0.0 and box.y + box.height <= F64(height) and box.width.is_near(box.height, 1.0)
  expect not table.tab.overflows_horizontally(css("html"))
  for flaw in table.field.flaws { table.tap(flaw.five) }
  expect table.tally() == "2 of 2, 0 of 3, 200"
  expect not table.tab.overflows_horizontally(css("html"))
}

test "random steps never break the page" {
  set_time_limit(120s)
  sit_down(:first, 1).tab.run_random_steps(60)
}

test "a five and a seven are labeled the right way round" {
  table = sit_down(:first, 1)
  flaw = table.field.flaws[0]
  table.tap(flaw.five)
  wait(2s)

  // In any font, the lower right of a 5 is inked, and that of a 7 isn't.
  inks = [flaw.five, flaw.seven].map(spike => {
    List
      .filled_by(6, i => table.tip(spike) + Vector { x: 0.05 + 0.01 * F64(i), y: 0.06 })
      .count(place => table.brightness_at(place) < 150)
  })

  expect inks[0] >= 3 and inks[1] == 0
}

test "nothing of a large dish's search is carried into a small one" {
  table = sit_down(:night, 1)
  table.tab.click("Hint")
  table.tap(table.sixes().max() else panic("no sixes"))
  table.tab.press("up")
  table.tab.click("Dish 1, First Drop, 0 stars")
  wait(2s)
  expect table.tally() == untouched(:first)
  table.tab.click(canvas())
  expect not table.status().starts_with("Nearly every spike")
}
