import test_tabs { css, wait }
import ./dish { Dish }
import ./playing { Table, cyan, gold, pink, sit_down, wait_for_lines }
import ./rows { alignment, extra_row }
import ./samples { slow_neighbors }

with test_tabs

fn halfway(table: Table, a: Int, b: Int) -> Vector { (table.tip(a) + table.tip(b)) / 2.0 }

fn is_gold_along(table: Table, flaw: Int) -> Bool {
  row = extra_row(table.field, table.field.flaws[flaw]).spikes
  List
    .filled_by(row.size - 1, i => table.color_at(halfway(table, row[i], row[i + 1])))
    .all(color => color == gold)
}

test "the reveal numbers every flaw, and joins each spike to its neighbors" {
  table = sit_down(:first, 4)
  table.tab.click("Give up and reveal")
  table.point_at(Vector { x: 5.3 })
  wait(2s)
  flaw = table.field.flaws[0]
  expect table.badge(flaw.five) == pink and table.badge(flaw.seven) == cyan

  var lines = 0
  for spike in table.sixes() {
    if table.tip(spike).distance(table.tip(flaw.five)) < 3.0 { continue }
    for neighbor in slow_neighbors(table.field.mesh.points, spike) {
      on_line = table.tip(spike) * 0.7 + table.tip(neighbor) * 0.3
      aside = (table.tip(neighbor) - table.tip(spike)) * Vector { y: 0.12 }
      expect table.color_at(on_line).b > table.color_at(on_line + aside).b + 20
      lines += 1
    }
  }

  expect lines > 60
}

fn is_joined(table: Table, spike: Int, other: Int) -> Bool {
  on_line = table.tip(spike) * 0.3 + table.tip(other) * 0.7
  aside = (table.tip(other) - table.tip(spike)) * Vector { y: 0.1 }
  table.color_at(on_line).b > table.color_at(on_line + aside).b + 20
}

test "the lines reach the rim of the largest dish, but not before the search is over" {
  set_time_limit(120s)
  table = sit_down(:night, 1)
  mesh = table.field.mesh
  var lines = List<(Int, Int)>()
  for spike in table.sixes() {
    if table.field.flaws.any(flaw => table.tip(flaw.five).distance(table.tip(spike)) < 3.5) {
      continue
    }

    for other in slow_neighbors(mesh.points, spike) {
      if mesh.is_rim(other) { lines.push((spike, other)) }
    }
  }

  table.point_at(Vector {})
  table.tab.click("Hint")
  table.tap(table.field.flaws[0].five)
  wait(2s)
  expect lines.size == 16
  expect lines.count(((spike, other)) => is_joined(table, spike, other)) == 0
  table.tab.click("Give up and reveal")
  wait(2s)
  expect lines.count(((spike, other)) => not is_joined(table, spike, other)) == 0
}

test "each flaw's row is followed in turn, until one is picked by its button or its spike" {
  table = sit_down(:pair, 1)
  followed = css(".flaws [aria-pressed=true]")
  table.tab.click("Give up and reveal")
  wait(5s)
  expect is_gold_along(table, 0) and not is_gold_along(table, 1)
  wait(4500ms)
  expect is_gold_along(table, 1) and not is_gold_along(table, 0)
  expect table.tab.texts(followed) == ["2 · missed"]

  table.tab.click("1 · missed")
  wait(7s)
  expect is_gold_along(table, 0) and table.tab.texts(followed) == ["1 · missed"]
  table.tap(table.field.flaws[1].seven)
  expect table.tab.texts(followed) == ["2 · missed"]
}

test "a long row is gold right up to the number on its five" {
  table = sit_down(:first, 3)
  row = extra_row(table.field, table.field.flaws[0]).spikes
  expect row.size >= 7
  table.tab.click("Give up and reveal")
  wait(5s)
  five = table.tip(row[row.size - 1])
  expect table.color_at(five + (table.tip(row[row.size - 2]) - five).limited_to(0.31)) == gold
}

// How many of 60 places on the circle round a flaw are a neutral, light gray.
fn dashes_round(table: Table, flaw: Int) -> Int {
  pair = table.field.flaws[flaw]
  center = table.tip(pair.five) * 0.45 + table.tip(pair.seven) * 0.55
  List
    .filled_by(60, i => table.color_at(center + Vector.at_angle(F64(i) * 0.1047) * 1.72))
    .count(color => color.r > 130 and color.b > 130 and (color.b - color.r).abs() < 30)
}

test "a dashed circle goes round only the flaw that got away, and white rows flank the gold one" {
  table = sit_down(:pair, 1)
  table.tap(table.field.flaws[1].five)
  table.tab.click("Give up and reveal")
  wait(5s)
  expect dashes_round(table, 0) > 15 and dashes_round(table, 1) < 6
  for flank in extra_row(table.field, table.field.flaws[0]).flanks {
    for i in 1..flank.size {
      expect table.brightness_at(halfway(table, flank[i - 1], flank[i])) > 640
    }
  }
}

// How much redder than green the cells are that lie between two distances from the middle.
fn redness(table: Table, from: F64, to: F64) -> Int {
  spikes = table.sixes().filter(spike => from <= table.tip(spike).length() < to)
  colors = spikes.map(spike => table.color_at(table.tip(spike) + Vector { y: 0.3 }))
  colors.sum(color => color.r - color.g) / colors.size
}

test "the island is tinted differently from its surroundings" {
  table = sit_down(:island, 2)
  table.tab.click("Give up and reveal")
  table.point_at(Vector { x: 7.6 })
  wait_for_lines()
  expect (redness(table, 0.0, 1.8) - redness(table, 5.0, 6.2)).abs() > 20
}

// The average of how much redder than green the cells are whose rows are turned the given way.
fn redness_turned(table: Table, way: F64) -> Int {
  mesh = table.field.mesh
  var whole = Vector {}
  for spike in mesh.spikes() { whole += alignment(mesh, spike) }
  spikes = table.sixes().filter(spike => (alignment(mesh, spike) / whole).angle() * way > 0.4)
  colors = spikes.map(spike => table.color_at(table.tip(spike) + Vector { y: 0.3 }))
  colors.sum(color => color.r - color.g) / colors.size
}

test "the patches on either side of a seam are tinted differently" {
  set_time_limit(120s)
  table = sit_down(each(Dish.seam, Dish.night), 2)
  table.tab.click("Give up and reveal")
  table.point_at(Vector { y: 7.9 })
  wait_for_lines()
  expect redness_turned(table, 1.0) > redness_turned(table, -1.0) + 15
}

test "the reveal speaks of tints on dishes 5, 6 and 8, and on no other" {
  set_time_limit(120s)
  dish = Dish.all[each(0..8)]
  tab = sit_down(dish, 1).tab
  tab.click("Give up and reveal")
  expect tab.is_visible("The extra row")
  expect tab.has_text(css(".aside"), "The tints show which way each patch is turned.")
    == (dish.number() is 5 | 6 | 8)
}
