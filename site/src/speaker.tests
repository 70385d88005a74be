import test_tabs { wait }
import ./playing { sit_down }

// sound.tests listens in the speaker's place. This plays through the browser's own, which panics at
// a note that's set to start later.
test "the real speaker starts every note at once" with test_tabs {
  table = sit_down(:first, 1)
  table.tap(table.field.flaws[0].five)
  wait(2s)
  expect table.tally() == "1 of 1, 0 of 3, 100"
}
