import test_tabs { wait }
import ./playing { Listener, pitches, sit_down }

with test_tabs, Speaker = Listener {}

test "a tap plays a note for each neighbor, and clearing the dish adds a chord" {
  table = sit_down(:pair, 1)
  for spike in [0, table.sixes()[0], table.field.flaws[0].five, table.field.flaws[1].seven] {
    table.tap(spike)
    wait(2s)
  }

  expect pitches()
    == List.filled(6, -12) + [0, 2, 4, 7, 9] + [0, 2, 4, 7, 9, 12, 14] + [-12, 0, 7, 16]
}

test "muting just after a tap stops the notes that were still to come" {
  table = sit_down(:first, 1)
  table.tap(table.field.flaws[0].five)
  table.tab.click("Mute")
  wait(3s)
  expect pitches() == [0]
}

test "muting 50 ms after a click leaves the first note, which has started, and no other" {
  table = sit_down(:first, 1)
  table.tap(table.field.flaws[0].five)
  wait(50ms)
  expect pitches() == [0]
  table.tab.click("Mute")
  wait(10s)
  expect pitches() == [0]
}

test "the notes come one by one, and stop if another tab mutes them" {
  table = sit_down(:first, 1)
  table.tap(table.field.flaws[0].five)
  wait(300ms)
  expect pitches() == [0, 2, 4]
  table.tab.store(:local, "muted", "true")
  wait(3s)
  expect pitches() == [0, 2, 4]
}

test "muting outlasts a reload" {
  tab = sit_down(:first, 1).tab
  expect tab.attribute("Mute", "aria-pressed") == "false"
  tab.click("Mute")
  tab.reload()
  expect tab.attribute("Mute", "aria-pressed") == "true"
}
