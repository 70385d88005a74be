// What a hint draws and costs.
import test_tabs { wait }
import ./playing { gold, sit_at_field_a, sit_down }
import ./rows

with test_tabs

test "a hint draws the start of a row that leads to a flaw, and halves only that flaw's points" {
  table = sit_down(:wide, 1)
  row = rows.extra_row(table.field, table.field.flaws[1]).spikes
  table.tap(table.field.flaws[0].five)
  expect table.color_at(table.tip(row[1])) != gold
  table.tab.click("Hint")
  wait(1s)
  table.tab.click("Hint")
  wait(2s)
  expect table.status().ends_with("That flaw is now worth 50 points.")
  expect table.color_at(table.tip(row[1])) == gold
  expect table.color_at(table.tip(row[row.size - 2])) != gold

  table.tap(row[row.size - 1])
  expect table.status().ends_with("That's 50 points.")
  table.tap(table.field.flaws[2].five)
  wait(1s)
  expect table.tally() == "3 of 4, 0 of 3, 250"
  expect table.color_at(table.tip(row[1])) != gold
}

test "a hint still shows when its row is only one step long, and doesn't reach the five" {
  table = sit_down(:first, 8)
  row = rows.extra_row(table.field, table.field.flaws[0]).spikes
  expect row.size == 2
  table.tab.click("Hint")
  wait(2s)
  expect table.color_at(table.tip(row[0]) * 0.7 + table.tip(row[1]) * 0.3) == gold
  expect table.color_at(table.tip(row[1])) != gold
}

test "a hint doesn't start on another flaw, though the reveal shows its row from there" {
  set_time_limit(120s)
  table = sit_at_field_a()
  expect rows.extra_row(table.field, table.field.flaws[0]).spikes
    == [144, 132, 119, 104, 83, 67, 58]
  expect table.field.mesh.neighbor_count(144) == 7
  is_found = each(false, true)
  if is_found { table.tap(144) }
  first_step = [0.0, 0.4, 0.6].map(share => table.tip(144) * (1.0 - share) + table.tip(132) * share)

  table.tab.click("Hint")
  wait(2s)
  expect table.status()
    == "The gold row is an extra one, and it goes on past the arrow. Follow it, and count before you tap. That flaw is now worth 50 points."
  expect [132, 119, 104].all(spike => table.color_at(table.tip(spike)) == gold)
  expect first_step.all(place => table.color_at(place) != gold)
  expect table.color_at(table.tip(67)) != gold

  table.tab.click("Give up and reveal")
  wait(5s)
  expect first_step[1..].all(place => table.color_at(place) == gold)
}
