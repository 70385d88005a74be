// How chalk looks.
import test_tabs { wait }
import ./playing { chalk_up, green }

with test_tabs

test "a mark is the same on a five, a seven and a six, near the light or far, and spares the tips" {
  set_time_limit(120s)
  table = chalk_up()
  (taps, inked) = each((1, Vector { x: -0.05, y: 0.55 }), (2, Vector { y: 0.2 }))
  spikes = [58, 43, 100]
  tips = spikes
    .flat_map(spike => table.field.mesh.neighbors[spike] + [spike])
    .map(spike => table.tip(spike))
  for spike in spikes { table.tap(spike) }
  table.tab.click("Wipe")
  table.point_at(table.tip(0))
  wait(2s)
  before = tips.map(tip => table.color_at(tip))

  for spike in spikes {
    for _ in 0..taps { table.tap(spike) }
  }

  table.point_at(table.tip(0))
  wait(2s)
  expect spikes.all(spike => table.color_at(table.tip(spike) + inked) == green)
  expect tips.map(tip => table.color_at(tip)) == before
}

test "a line leaves the tips that it passes as they were" {
  table = chalk_up()
  row = [144, 132, 119, 104]
  table.drag(144, 104)
  wait(2s)
  expect table.is_joined(144, 104)
  lined = row.map(spike => table.color_at(table.tip(spike)))
  table.tab.press("z")
  expect not table.is_joined(144, 104)
  expect row.map(spike => table.color_at(table.tip(spike))) == lined
}
