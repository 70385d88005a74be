import ./growth { grow }

test "nothing marks a flaw until it's found or the reveal comes, even after a hint" {
  field = grow(:wide, 1)
  six = field.mesh.rings.find_where(ring => ring.size == 6) else panic("no sixes")
  found = field.flaws[2]
  var round = Round(field)
  expect marks_of(round, none, 9.0, 0.0).is_empty()

  round.take_hint()
  for spike in [0, six, found.seven] { _ = round.tap(spike) }
  last_tap = Tap { spike: found.seven, age: each(1.0, 8.9) }
  marked = marks_of(round, last_tap, 9.0, 0.0).map(mark => mark.spike)
  expect marked.sorted() == [six, found.five, found.seven].sorted()

  // Nor does the way that taps are aimed, which favors just the spikes that have a number.
  expect round.numbered_spikes().sorted() == marked.sorted()

  revealed = marks_of(round, last_tap, 12.0, 1.0)
  expect revealed.size == 9 and revealed.all(mark => mark.counted == 1.0)
}
