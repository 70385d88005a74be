// Several pages on one field. Field A is dish 3's field 29. Its flaws are 58 and 43, 79 and 84, 93
// and 101, and 154 and 144, and 103, 104, 118, 119 and 132 are inner sixes.
import test_tabs { BrowserTab, css, open_blank_tab, wait }
import ./playing { Listener, Table, gold, sit_down }
import ./rows { extra_row }
import ./speaker { Speaker }

with test_tabs, Speaker = Listener {}

const back = "You're back where you left off."
const afresh = "That search is over or no longer kept, so this field starts afresh."
const untouched = "0 of 4, 0 of 3, 0"

fn Table.at_plain_address(self, tab: BrowserTab) -> Table {
  tab.set_frame_rate(4)
  tab.visit("/")
  wait(2500ms)
  Table { ..self, tab }
}

// Plays on at the plain address, and presses Back. The test's browser loads the page again. A page
// in a browser's memory is hidden and hears no saves, so to imitate one, she plays on in another
// browser, whose storage is copied.
fn Table.leave_and_go_back(self, is_from_memory: Bool, play: fn(Table)) {
  if is_from_memory {
    later = open_blank_tab(browser: "later")
    @tab.hide()
    copy_storage(@tab, later)
    play(@at_plain_address(later))
    copy_storage(later, @tab)
    @tab.show()
  } else {
    play(@at_plain_address(@tab))
    @tab.back()
  }

  wait(2500ms)
}

fn copy_storage(from: BrowserTab, to: BrowserTab) {
  for key in ["search/3/29", "records"] {
    to.store(:local, key, from.stored(:local, key), is_heard: false)
  }
}

fn Table.shows_hint(self, flaw: Int) -> Bool {
  wait(2s)
  @color_at(@tip(extra_row(@field, @field.flaws[flaw]).spikes[1])) == gold
}

test "Back shows the newer work, and a change there adds to it" {
  set_time_limit(120s)
  table = sit_down(:wide, 29)
  table.tap(58)
  table.leave_and_go_back(each(false, true), later => {
    for spike in [79, 118, 119] { later.tap(spike) }
    for button in ["Hint", "Broad"] { later.tab.click(button) }
    later.tap(132)
  })

  ticks: List<Int> = [120, 131, 132, 133, 143, 144]
  expect table.tally() == "2 of 4, 2 of 3, 200" and table.status() == back
  expect table.shows_hint(2) and table.has_just_ticks(ticks)
  table.right_click(103)
  table.reload()
  expect table.tally() == "2 of 4, 2 of 3, 200"
  expect table.shows_hint(2) and table.has_just_ticks(ticks + [103])
  for spike in [93, 154] { table.tap(spike) }
  expect table.tally() == "4 of 4, 2 of 3, 350"
  expect table.tab.is_visible("Dish 3, Deep Field, 1 star")
}

test "Back doesn't revive a search that has ended" {
  set_time_limit(120s)
  is_from_memory = each(false, true)
  table = sit_down(:wide, 29)
  table.tap(58)
  table.leave_and_go_back(is_from_memory, later => {
    for spike in [118, 119, 132] { later.tap(spike) }
  })

  if is_from_memory { expect table.status() == afresh }
  expect table.tally() == untouched and table.kept_keys().is_empty() and table.dots().is_empty()
  expect table.tab.texts(css("nav footer b")) == ["100"]
}

test "two tabs on one field follow each other, but a reveal and a tab on another field stay" {
  set_time_limit(4m)
  third = sit_down(:night, 11)
  third.right_click(180)
  third.touch(47)
  first = sit_down(:wide, 29)
  first.tap(58)
  second = first.at_plain_address(open_blank_tab())
  for spike in [118, 119] { first.tap(spike) }
  first.tab.click("Hint")
  first.right_click(103)
  expect second.tally() == "1 of 4, 2 of 3, 100" and second.status() == back
  expect second.shows_hint(1)
  second.tab.click("Undo")
  expect second.has_just_ticks([103])
  second.right_click(104)
  expect first.has_just_ticks([103, 104])

  first.tab.click("Give up and reveal")
  expect second.status() == afresh and second.tally() == untouched
  second.right_click(104)
  expect second.has_just_ticks([104]) and second.marks([103]) == "-"
  second.reload()
  expect second.tally() == untouched and not second.shows_hint(0) and second.status() == back
  expect first.tab.is_visible("The extra row") and first.tally() == "1 of 4, 2 of 3, 100"

  expect third.marks([180]) == "✓" and third.is_ringed(47)
  third.tab.click("Undo")
  expect third.marks([180]) == "-"
}

test "she isn't thrown back to her last save when the browser refuses the next" {
  set_time_limit(120s)
  table = sit_down(:wide, 29)
  table.tap(58)
  table.tab.set_storage_full(true)
  for spike in [118, 119] { table.tap(spike) }
  table.tab.hide()

  // The page hears of another field's search while she's away.
  table.tab.store(:local, "search/1/1", "damaged")
  table.tab.show()
  expect table.tally() == "1 of 4, 2 of 3, 100"
  table.tap(132)
  expect table.status().starts_with("That was the last miss.") and table.kept_keys().is_empty()
}
