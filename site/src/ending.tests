test "the tour follows every flaw's row to its end, in turn, and then starts again" {
  flaw_count = each(1, 2, 7)
  var ending = Ending(40.0), traced = List<Int>()
  for frame in 0..1400 {
    age = 40.0 + F64(frame) / 20.0
    ending.advance(age, flaw_count)
    expect 0 <= ending.flaw < flaw_count
    if ending.traced(age) == 1.0 and traced.last() != ending.flaw { traced.push(ending.flaw) }
  }

  turns = if flaw_count == 1 { 1 } else { 2 * flaw_count }
  expect traced[..turns] == List.filled_by(turns, i => i % flaw_count)
}

test "a row that's picked early waits for the lines to spread, and then stays" {
  var ending = Ending(40.0)
  ending.pick(2, 40.1)
  for frame in 0..400 {
    age = 40.1 + F64(frame) / 20.0
    ending.advance(age, 4)
    expect ending.flaw == 2
    if ending.spread(age) < 1.0 { expect ending.traced(age) == 0.0 }
  }

  expect ending.traced(60.0) == 1.0
}
