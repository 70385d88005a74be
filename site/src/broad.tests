// Broad chalk on the page.
import test_tabs
import ./cluster { cluster_of }
import ./playing { Listener, Table, gray, round_118, sit_at_field_a, sit_down, ticked, untouched }
import ./speaker { Speaker }

with test_tabs, Speaker = Listener {}

fn broad_up() -> Table {
  table = sit_at_field_a()
  table.tab.click("Broad")
  table
}

test "a broad click ticks a cluster and says so, and Undo takes back just those" {
  set_time_limit(120s)
  table = broad_up()
  expect table.is_chalking() and table.pressed() == ["Chalk", "Broad"]
  table.tap(118)
  expect table.status() == ticked and table.has_just_ticks(round_118)
  table.tap(130)
  expect table.status() == ticked
  expect table.has_just_ticks(round_118 + [129, 141, 142])
  table.tap(118)
  expect table.status() == "Nothing left to tick there."

  table.tab.click("Undo")
  expect table.has_just_ticks(round_118) and table.marks([129, 141, 142]) == "---"
  table.tab.click("Undo")
  expect table.has_just_ticks([]) and table.marks(round_118) == "-------"
  expect table.tally() == untouched(:wide) and Speaker.play.calls.is_empty()
}

test "a broad click spares a question mark and a number, and does nothing on a number or the rim" {
  set_time_limit(120s)
  table = sit_at_field_a()
  table.tap(119)
  for _ in 0..2 { table.right_click(103) }
  table.tab.click("Broad")
  for spike in [118, 119, 0] {
    table.tap(spike)
    expect table.status() == ticked and table.has_just_ticks([118, 104, 117, 130, 131])
  }

  expect table.marks([103, 119]) == "?-" and table.badge(119) == gray
  table.tab.click("Undo")
  expect table.has_just_ticks([]) and table.marks(round_118) == "?------"

  // The mark of the tapped spike stays too.
  table.tap(103)
  expect table.status() == ticked and table.marks([103, 118]) == "?✓"
  expect table.kept_ticks().size == 6
  expect table.tally() == "0 of 4, 1 of 3, 0"
}

test "the rim gets no ticks, right clicks and drags are as ever, and a reload keeps the chalk" {
  set_time_limit(120s)
  table = broad_up()
  table.tap(7)
  expect table.status() == ticked and table.has_just_ticks([7, 8, 15, 16])
  for _ in 0..2 { table.right_click(15) }
  expect table.has_just_ticks([7, 8, 16]) and table.marks([15, 0, 1, 6]) == "----"
  table.tap(7)
  expect table.status() == ticked
  table.drag(132, 67)
  expect table.is_joined(132, 67) and table.has_just_ticks([7, 8, 15, 16])

  table.reload()
  expect table.is_joined(132, 67) and table.has_just_ticks([7, 8, 15, 16])
  expect not table.is_chalking() and table.pressed().is_empty()
}

test "a broad tap says the same on a five, a seven and a six, and neither scores nor misses" {
  table = broad_up()
  table.tap(each(58, 43, 119))
  expect table.status() == ticked and table.kept_ticks().size == 7
  expect table.tally() == untouched(:wide) and Speaker.play.calls.is_empty()
}

test "a second broad tap says the same beside a six, a five and a seven, though its ticks differ" {
  set_time_limit(120s)
  table = broad_up()
  for (spikes, ticks) in [([118, 130], 10), ([58, 57], 9), ([43, 44], 11)] {
    table.tab.click("Wipe")
    for spike in spikes {
      table.tap(spike)
      expect table.status() == ticked
    }

    expect table.kept_ticks().size == ticks
  }

  table.tap(44)
  expect table.status() == "Nothing left to tick there."
}

test "broad taps tick off all of dish 8, each spike once, and it resumes" {
  set_time_limit(4m)
  table = sit_down(:night, 11)
  table.tab.click("Broad")
  mesh = table.field.mesh
  inner = mesh.spikes().filter(spike => not mesh.is_rim(spike))
  var reached = Set<Int>()
  for spike in inner {
    if reached.has(spike) { continue }
    table.tap(spike)
    for other in cluster_of(mesh.points, spike) { reached.add(other) }
    expect table.status() == ticked
    expect table.kept_ticks() == inner.filter(other => reached.has(other))
  }

  table.reload()
  expect table.kept_ticks() == inner
}
