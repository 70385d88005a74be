// When a search is kept, and which one is resumed.
import test_tabs { css, wait }
import ./playing {
  Listener, back, copy_link, gold, gray, pink, sit_at_field_a, sit_down, untouched, wait_for_rise,
}
import ./speaker { Speaker }
import ./words { damaged_link, introduction }

with test_tabs, Speaker = Listener {}

test "a reload brings back finds, misses, hints and chalk, and the search plays on to its end" {
  set_time_limit(120s)
  table = sit_at_field_a()
  for spike in [79, 100] { table.tap(spike) }
  table.tab.click("Hint")
  table.right_click(119)
  table.tab.click("Chalk")
  table.drag(0, 100)
  wait(1s)
  notes = Speaker.play.calls.size
  table.reload()
  expect table.status() == back and table.tally() == "1 of 4, 1 of 3, 100"
  expect table.badge(79) == pink and table.badge(100) == gray
  expect table.color_at(table.tip(132)) == gold and table.color_at(table.tip(144)) != gold
  expect not table.is_chalking() and Speaker.play.calls.size == notes
  table.tab.click("Undo")
  expect table.marks([119]) == "✓" and table.is_joined(0, 100)

  for spike in [84, 100] { table.tap(spike) }
  expect table.tally() == "1 of 4, 1 of 3, 100"
  table.tap(58)
  expect table.tally() == "2 of 4, 1 of 3, 150"
  for spike in [93, 154] { table.tap(spike) }
  expect table.tally() == "4 of 4, 1 of 3, 350"
    and table.tab.is_visible("Dish 3, Deep Field, 1 star")
  expect table.dots().is_empty()
  table.reload()
  expect table.status() == introduction(:wide) and table.tally() == untouched(:wide)
}

test "a search is kept from its first chalk, even if that's undone, until its third miss" {
  set_time_limit(120s)
  table = sit_at_field_a()
  table.tap(0)
  for button in ["Chalk", "Wipe", "Undo", "Chalk"] { table.tab.click(button) }
  expect table.kept_keys().is_empty()
  table.right_click(119)
  table.tab.click("Undo")
  table.reload()
  expect table.status() == back and table.marks([119]) == "-"

  // The miss takes the mark away, in what's saved too.
  table.right_click(100)
  for spike in [100, 67] { table.tap(spike) }
  table.reload()
  expect table.tally() == "0 of 4, 2 of 3, 0"
  table.tap(132)
  expect table.tab.is_visible("Pour this dish again") and table.kept_keys().is_empty()
}

test "a plain address, a dish and a link each resume their own search, and a damaged link none" {
  set_time_limit(4m)
  table = sit_at_field_a()
  table.tap(100)
  table.visit(:night, 11).tap(48)
  table.visit(:wide, 1).tab.click("Hint")
  expect table.dots() == ["3", "8"]

  table.tab.visit("/")
  expect table.status() == back and copy_link(table.tab) == "dish=3&seed=1"
  table.tab.click("Dish 8, Night Tide, 0 stars, unfinished")
  expect table.status() == back and table.tally() == "1 of 7, 0 of 3, 100"
  table.tab.click("Dish 3, Deep Field, 0 stars, unfinished")
  expect copy_link(table.tab) == "dish=3&seed=1"
  table.tab.click("Give up and reveal")
  table.tab.click("Dish 3, Deep Field, 0 stars, unfinished")
  expect copy_link(table.tab) == "dish=3&seed=29" and table.tally() == "0 of 4, 1 of 3, 0"

  table.tab.visit("/?dish=3&seed=29.")
  expect table.status() == damaged_link and table.tally() == untouched(:wide)
  expect copy_link(table.tab) != "dish=3&seed=29"
  expect table.visit(:wide, 29).status() == back and table.tally() == "0 of 4, 1 of 3, 0"
}

test "Next dish resumes that dish's search, but pouring again doesn't resume this one's" {
  set_time_limit(120s)
  next = sit_down(:pair, 1)
  next.tap(next.sixes()[0])
  next.right_click(next.sixes()[1])
  next.visit(:first, 2).tab.click("Hint")
  table = next.visit(:first, 1)
  table.tap(table.field.flaws[0].five)
  if each(false, true) {
    table.tab.click("Pour this dish again")
    expect table.status() == introduction(:first) and table.dots() == ["1", "2"]
    return
  }

  table.tab.click("Next dish")
  expect next.status() == back and next.tally() == "0 of 2, 1 of 3, 0"
  wait_for_rise()
  expect next.marks([next.sixes()[1]]) == "✓"
}

test "Undo goes back only as far as when the field last opened" {
  set_time_limit(120s)
  table = sit_at_field_a()
  table.right_click(119)
  table.tab.click("Dish 1, First Drop, 0 stars")
  table.tab.click("Dish 3, Deep Field, 0 stars, unfinished")
  wait(2s)
  table.right_click(67)
  table.tab.click("Dish 3, Deep Field, 0 stars, unfinished")
  for _ in 0..2 { table.tab.click("Undo") }
  expect table.marks([119, 67]) == "✓-"
}

test "only the 20 most recently changed are kept, and opening a field discards none" {
  set_time_limit(4m)
  table = sit_down(:first, 1)
  for seed in 1..=21 {
    table.tab.visit("/?dish=1&seed={seed}")
    table.tab.click("Hint")
  }

  _ = table.visit(:first, 22)
  expect table.kept_keys().size == 20
  expect table.visit(:first, 1).status() == introduction(:first)
  second = table.visit(:first, 2)
  expect second.status() == back

  // This change puts seed 2 ahead of seed 3, which is the next to go.
  second.tap(second.sixes()[0])
  table.visit(:first, 22).tab.click("Hint")
  expect table.visit(:first, 3).status() == introduction(:first)
  expect table.visit(:first, 2).status() == back
  second.tap(second.field.flaws[0].five)
  expect second.tally() == "1 of 1, 1 of 3, 50"
}

test "what changes nothing doesn't make a search the most recent" {
  set_time_limit(120s)
  a = sit_at_field_a()
  for spike in [79, 100] { a.tap(spike) }
  a.tab.click("Hint")
  a.visit(:first, 1).tab.click("Hint")
  _ = a.visit(:wide, 29)
  for spike in [0, 84, 100] { a.tap(spike) }
  a.right_click(100)
  for button in ["Hint", "Chalk", "Undo", "Wipe"] { a.tab.click(button) }
  a.tab.visit("/")
  expect a.status() == back and copy_link(a.tab) == "dish=1&seed=1"
}

test "a search that's impossible or unreadable is dropped, and the others and the records stay" {
  set_time_limit(120s)
  a = sit_at_field_a()
  a.tab.store(:local, "records", `{"best":{"first":{"score":100,"stars":3}}}`)
  a.tab.visit("/")
  expect a.tab.texts(css("h2")) == ["Dish 2 of 8 Still Water"] and a.status() == introduction(:pair)
  a.visit(:wide, 29).tap(100)
  a.visit(:night, 11).tap(48)

  text = a.tab.stored(:local, "search/3/29") else panic("it wasn't saved")
  (part, altered) = each(("[100]", "[58]"), ("[100]", "[9999]"), ("[100]", "[100"), (":29", ":30"))
  a.tab.store(:local, "search/3/29", text.replace(part, altered))
  expect a.visit(:wide, 29).status() == introduction(:wide) and a.tally() == untouched(:wide)
  expect a.kept_keys() == ["search/8/11"] and a.dots() == ["8"]
  expect a.visit(:night, 11).status() == back and a.tally() == "1 of 7, 0 of 3, 100"
  expect a.tab.is_visible("Dish 1, First Drop, 3 stars")
}

test "a plain address passes over an impossible search to the one before it" {
  set_time_limit(120s)
  table = sit_down(:first, 1)
  table.tab.click("Hint")
  table.visit(:wide, 29).tap(100)
  table.tab.store(
    :local,
    "search/3/29",
    table.tab.stored(:local, "search/3/29")?.replace("[100]", "[58]"),
  )
  table.tab.visit("/")
  expect table.status() == back and copy_link(table.tab) == "dish=1&seed=1"
}

test "an impossible search keeps its dot until its dish is chosen, which then pours a new field" {
  set_time_limit(120s)
  a = sit_at_field_a()
  a.tap(118)
  table = a.visit(:first, 1)
  text = table.tab.stored(:local, "search/3/29")?.replace("[118]", "[58]")
  table.tab.store(:local, "search/3/29", text, is_heard: false)
  table.reload()
  expect table.dots() == ["3"]
  table.tab.click("Dish 3, Deep Field, 0 stars, unfinished")
  expect table.status() == introduction(:wide) and table.tally() == untouched(:wide)
  expect table.kept_keys().is_empty() and table.dots().is_empty()
  expect table.poured(:wide).field != a.field
}

test "a damaged link with no dish pours the dish that she'd resume, and keeps its search" {
  table = sit_at_field_a()
  table.tap(100)
  table.tab.visit("/?seed=29")
  expect table.status() == damaged_link and table.tally() == untouched(:wide)
  expect copy_link(table.tab).starts_with("dish=3&") and table.kept_keys() == ["search/3/29"]
}

test "she plays on when the browser refuses to save, and the next save that works has it all" {
  set_time_limit(120s)
  table = sit_at_field_a()
  table.tab.set_storage_full(true)
  for spike in [79, 100] { table.tap(spike) }
  table.right_click(119)
  expect table.tally() == "1 of 4, 1 of 3, 100" and table.marks([119]) == "✓"
  expect table.kept_keys().is_empty()

  table.tab.set_storage_full(false)
  table.right_click(67)
  table.reload()
  expect table.tally() == "1 of 4, 1 of 3, 100" and table.marks([119, 67]) == "✓✓"
}
