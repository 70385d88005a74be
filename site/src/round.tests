import ./growth { grow }

fn sixes(field: Field) -> List<Int> {
  List
    .filled_by(field.mesh.points.size, spike => spike)
    .filter(spike => field.mesh.neighbor_count(spike) == 6)
}

test "a flaw scores once, whichever of its spikes is tapped" {
  sample = grow(:wide, 1)
  flaw = sample.flaws[2]
  (first, second) = (each(flaw.five, flaw.seven), each(flaw.five, flaw.seven))
  var round = Round(sample)
  expect round.tap(first) == :found(2)
  expect round.tap(second) == :found_before(2)
  expect round.score() == 100 and round.found_count() == 1 and not round.is_over()
}

test "the rim costs nothing, a six costs one miss, and the third miss ends the round" {
  sample = grow(:wide, 1)
  var round = Round(sample)
  rim = sample.mesh.neighbors.find_where(neighbors => neighbors.is_empty()) else panic("no rim")
  plain = sixes(sample)
  expect round.tap(rim) == :rim
  expect round.tap(plain[0]) == :miss
  expect round.tap(plain[0]) == :missed_before
  expect round.tap(plain[1]) == :miss and not round.is_over()
  expect round.tap(plain[2]) == :miss and round.is_over()
  expect round.tap(sample.flaws[0].five) == :too_late
  expect round.score() == 0 and round.stars() == 0
}

test "a hint halves one flaw's points, however often it's asked for" {
  sample = grow(:wide, 1)
  var round = Round(sample)
  _ = round.tap(sample.flaws[0].five)
  round.take_hint()
  round.take_hint()
  expect round.hinted_flaw() == 1
  for flaw in sample.flaws { _ = round.tap(flaw.seven) }
  expect round.score() == 350 and round.hinted_flaw() is none
}

test "a miss and a hint each cost a star" {
  sample = grow(:wide, 1)
  (has_miss, has_hint, stars) =
    each((false, false, 3), (true, false, 2), (false, true, 2), (true, true, 1))
  var round = Round(sample)
  if has_miss { _ = round.tap(sixes(sample)[0]) }
  if has_hint { round.take_hint() }
  for flaw in sample.flaws { _ = round.tap(flaw.five) }
  expect round.is_cleared() and round.stars() == stars
}

test "giving up keeps the score, and ends the search" {
  sample = grow(:wide, 1)
  var round = Round(sample)
  _ = round.tap(sample.flaws[0].five)
  round.give_up()
  expect round.tap(sample.flaws[1].five) == :too_late
  expect round.score() == 100 and round.stars() == 0
}
