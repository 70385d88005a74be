import test_tabs { wait }
import ./playing { Listener, canvas, sit_at_phone, sit_down }

with test_tabs, Speaker = Listener {}

fn pitches() -> List<Int> { Speaker.play.calls.map(call => call.args.semitones) }

test "a tap plays a note for each neighbor, and clearing the dish adds a chord" {
  table = sit_down(:pair, 1)
  for spike in [0, table.sixes()[0], table.field.flaws[0].five, table.field.flaws[1].seven] {
    table.tap(spike)
    wait(2s)
  }

  expect pitches()
    == List.filled(6, -12) + [0, 2, 4, 7, 9] + [0, 2, 4, 7, 9, 12, 14] + [-12, 0, 7, 16]
}

test "a ring waits in silence while she moves the light and counts, until she taps it again" {
  set_time_limit(120s)
  table = sit_at_phone()
  table.touch(47)
  table.tab.finger_down(canvas(), 80.0, 200.0)
  table.tab.finger_move(canvas(), 300.0, 220.0)
  table.tab.finger_up()
  wait(10s)
  expect table.is_ringed(47) and pitches().is_empty()

  table.touch(47)
  wait(1s)
  expect table.tally() == "0 of 7, 1 of 3, 0" and pitches() == List.filled(6, -12)
  table.touch(47)
  expect table.status() == "It still has six neighbors, but a spike only costs one miss."
  expect table.tally() == "0 of 7, 1 of 3, 0"
}

test "muting just after a tap stops the notes that were still to come" {
  table = sit_down(:first, 1)
  table.tap(table.field.flaws[0].five)
  table.tab.click("Mute")
  wait(3s)
  expect pitches() == [0]
}

test "muting 50 ms after a click leaves the first note, which has started, and no other" {
  table = sit_down(:first, 1)
  table.tap(table.field.flaws[0].five)
  wait(50ms)
  expect pitches() == [0]
  table.tab.click("Mute")
  wait(10s)
  expect pitches() == [0]
}

test "the notes come one by one, and stop if another tab mutes them" {
  table = sit_down(:first, 1)
  table.tap(table.field.flaws[0].five)
  wait(300ms)
  expect pitches() == [0, 2, 4]
  table.tab.store(:local, "muted", "true")
  wait(3s)
  expect pitches() == [0, 2, 4]
}
