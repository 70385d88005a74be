import test_tabs { wait }
import ./growth { grow }
import ./playing { cyan, pink, sit_down }
import ./vector { Vector }

test "nothing numbers a flaw until it's found or the reveal comes, even after a hint" {
  field = grow(:wide, 1)
  six = field.mesh.neighbors.find_where(neighbors => neighbors.size == 6) else panic("no sixes")
  found = field.flaws[2]
  var round = Round(field)
  expect numbers_of(round, none, 9.0, 0.0).is_empty()

  round.take_hint()
  for spike in [0, six, found.seven] { _ = round.tap(spike) }
  last_tap = Tap { spike: found.seven, age: each(1.0, 8.9) }
  numbered = numbers_of(round, last_tap, 9.0, 0.0).map(number => number.spike)
  expect numbered.sorted() == [six, found.five, found.seven].sorted()

  // Nor does the way that taps are aimed, which favors just the spikes that have a number.
  expect round.numbered_spikes().sorted() == numbered.sorted()

  revealed = numbers_of(round, last_tap, 12.0, 1.0)
  expect revealed.size == 9 and revealed.all(number => number.counted == 1.0)
}

test "a flaw is numbered once it's found, with a line to each neighbor, and the others stay hidden"
    with test_tabs {
  table = sit_down(:pair, 1)
  (found, hidden) = (table.field.flaws[1], table.field.flaws[0])
  expect table.badge(found.five) != pink
  table.tap(found.seven)
  wait(1s)
  expect table.badge(found.five) == pink and table.badge(found.seven) == cyan
  expect table.badge(hidden.five) != pink and table.badge(hidden.seven) != cyan
  for (spike, color) in [(found.five, pink), (found.seven, cyan)] {
    for neighbor in table.field.mesh.neighbors[spike] {
      if found.has(neighbor) { continue }
      expect table.color_at(table.tip(spike) * 0.3 + table.tip(neighbor) * 0.7) == color
    }
  }
}

test "a five and a seven are labeled the right way round" with test_tabs {
  table = sit_down(:first, 1)
  flaw = table.field.flaws[0]
  table.tap(flaw.five)
  wait(2s)

  // In any font, the lower right of a 5 is inked, and that of a 7 isn't.
  inks = [flaw.five, flaw.seven].map(spike => {
    List
      .filled_by(6, i => table.tip(spike) + Vector { x: 0.05 + 0.01 * F64(i), y: 0.06 })
      .count(place => table.brightness_at(place) < 150)
  })

  expect inks[0] >= 3 and inks[1] == 0
}
