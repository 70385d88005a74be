// Several pages at once, in other tabs or behind the Back button.
import json
import random
import test_tabs { BrowserTab, css, wait }
import ./chalk { Chalk, Slate }
import ./playing {
  Listener, Table, back, confirm_message, gold, new_tab, sit_at_field_a, sit_down, untouched,
  wait_for_rise,
}
import ./round { Round }
import ./rows { extra_row }
import ./search { Saved }
import ./speaker { Speaker }

with test_tabs, Speaker = Listener {}

const afresh = "That search is over or no longer kept, so this field starts afresh."

// Plays on at the plain address, and presses Back. The test's browser loads the page again. A page
// in a browser's memory is hidden and hears no saves, so to imitate one, she plays on in another
// browser, whose storage is copied.
fn Table.leave_and_go_back(self, is_from_memory: Bool, play: fn(Table)) {
  if is_from_memory {
    later = new_tab(browser: "later")
    @tab.hide()
    copy_storage(@tab, later)
    play(sit_down(:wide, 29, tab: later, address: "/"))
    copy_storage(later, @tab)
    @tab.show()
  } else {
    play(sit_down(:wide, 29, tab: @tab, address: "/"))
    @tab.back()
  }

  wait_for_rise()
}

fn copy_storage(from: BrowserTab, to: BrowserTab) {
  for key in ["search/3/29", "records"] {
    to.store(:local, key, from.stored(:local, key), is_heard: false)
  }
}

fn Table.shows_hint(self, flaw: Int) -> Bool {
  wait(2s)
  @color_at(@tip(extra_row(@field, @field.flaws[flaw]).spikes[1])) == gold
}

test "Back shows the newer work, and a change there adds to it" {
  set_time_limit(120s)
  table = sit_at_field_a()
  table.tap(58)
  table.leave_and_go_back(each(false, true), later => {
    for spike in [79, 118, 119] { later.tap(spike) }
    for button in ["Hint", "Broad"] { later.tab.click(button) }
    later.tap(132)
  })

  ticks: List<Int> = [120, 131, 132, 133, 143, 144]
  expect table.tally() == "2 of 4, 2 of 3, 200" and table.status() == back
  expect table.shows_hint(2) and table.has_just_ticks(ticks)
  table.right_click(103)
  table.reload()
  expect table.tally() == "2 of 4, 2 of 3, 200"
  expect table.shows_hint(2) and table.has_just_ticks(ticks + [103])
  for spike in [93, 154] { table.tap(spike) }
  expect table.tally() == "4 of 4, 2 of 3, 350"
  expect table.tab.is_visible("Dish 3, Deep Field, 1 star")
}

test "Back doesn't revive a search that has ended" {
  set_time_limit(120s)
  is_from_memory = each(false, true)
  table = sit_at_field_a()
  table.tap(58)
  table.leave_and_go_back(is_from_memory, later => {
    for spike in [118, 119, 132] { later.tap(spike) }
  })

  if is_from_memory { expect table.status() == afresh }
  expect table.tally() == untouched(:wide)
    and table.kept_keys().is_empty()
    and table.dots().is_empty()
  expect table.tab.texts(css("nav footer b")) == ["100"]
}

test "tabs on different fields keep both searches, and on one field both add to the search" {
  set_time_limit(4m)
  (a, b) = (sit_at_field_a(), sit_down(:night, 11))
  a.tap(58)
  b.tap(48)
  expect a.dots() == ["3", "8"] and b.dots() == ["3", "8"]
  a.tap(79)
  for table in [a, b] { table.reload() }
  expect a.tally() == "2 of 4, 0 of 3, 200" and b.tally() == "1 of 7, 0 of 3, 100"

  second = b.visit(:wide, 29)
  second.tap(100)
  second.right_click(119)
  a.tap(93)
  expect second.tally() == "3 of 4, 1 of 3, 300"
  second.reload()
  expect second.tally() == "3 of 4, 1 of 3, 300" and second.marks([119]) == "✓"
}

test "two tabs on one field follow each other, but a reveal and a tab on another field stay" {
  set_time_limit(4m)
  third = sit_down(:night, 11)
  third.right_click(180)
  third.touch(47)
  first = sit_at_field_a()
  first.tap(58)
  second = sit_down(:wide, 29, address: "/")
  for spike in [118, 119] { first.tap(spike) }
  first.tab.click("Hint")
  first.right_click(103)
  expect second.tally() == "1 of 4, 2 of 3, 100" and second.status() == back
  expect second.shows_hint(1)
  second.tab.click("Undo")
  expect second.has_just_ticks([103])
  second.right_click(104)
  expect first.has_just_ticks([103, 104])

  first.tab.click("Give up and reveal")
  expect second.status() == afresh and second.tally() == untouched(:wide)
  second.right_click(104)
  expect second.has_just_ticks([104]) and second.marks([103]) == "-"
  second.reload()
  expect second.tally() == untouched(:wide) and not second.shows_hint(0) and second.status() == back
  expect first.tab.is_visible("The extra row") and first.tally() == "1 of 4, 2 of 3, 100"

  expect third.marks([180]) == "✓" and third.is_ringed(47)
  third.tab.click("Undo")
  expect third.marks([180]) == "-"
}

test "she isn't thrown back to her last save when the browser refuses the next" {
  set_time_limit(120s)
  table = sit_at_field_a()
  table.tap(58)
  table.tab.set_storage_full(true)
  for spike in [118, 119] { table.tap(spike) }
  table.tab.hide()

  // The page hears of another field's search while she's away.
  table.tab.store(:local, "search/1/1", "damaged")
  table.tab.show()
  expect table.tally() == "1 of 4, 2 of 3, 100"
  table.tap(132)
  expect table.status().starts_with("That was the last miss.") and table.kept_keys().is_empty()
}

test "catching up takes her ring and Undo, but leaves chalk on, saves nothing and plays no note" {
  set_time_limit(120s)
  table = sit_at_field_a()
  table.right_click(103)
  other = sit_down(:wide, 29, tab: new_tab(browser: "other"))
  for spike in [58, 118] { other.tap(spike) }
  other.right_click(104)
  wait(1s)
  notes = Speaker.play.calls.size

  is_chalking = each(false, true)
  if is_chalking { table.tab.click("Broad") } else { table.touch(119) }
  expect table.is_ringed(119) != is_chalking
  text = other.tab.stored(:local, "search/3/29")?.replace(`"order":1`, `"order":7`)
  table.tab.store(:local, "search/3/29", text)
  expect table.tally() == "1 of 4, 1 of 3, 100" and table.status() == back
  expect not table.is_ringed(119) and table.pressed().size == if is_chalking { 2 } else { 0 }
  table.tab.click("Undo")
  expect table.marks([103, 104]) == "-✓" and Speaker.play.calls.size == notes
  expect table.tab.stored(:local, "search/3/29") == text
  expect table.tab.stored(:local, "records") is none
}

test "a return with nothing changed on her field leaves her ring, her Undo and her message" {
  set_time_limit(120s)
  table = sit_at_field_a()
  table.right_click(103)
  table.touch(119)
  table.tab.hide()
  sit_down(:wide, 1).tab.click("Hint")
  table.tab.show()
  expect table.is_ringed(119) and table.status() == confirm_message
  table.tab.click("Undo")
  expect table.marks([103]) == "-"
}

test "the field starts afresh if its saved search is dropped, damaged or impossible" {
  set_time_limit(120s)
  table = sit_at_field_a()
  table.tap(118)
  text = table.tab.stored(:local, "search/3/29") else panic("it wasn't saved")
  altered = each(none, some(text.replace("[118]", "[118")), some(text.replace("[118]", "[58]")))
  table.tab.store(:local, "search/3/29", altered)
  expect table.status() == afresh and table.tally() == untouched(:wide)
  expect table.kept_keys().is_empty() and table.dots().is_empty()
  table.tap(119)
  table.reload()
  expect table.tally() == "0 of 4, 1 of 3, 0"
}

test "the field starts afresh when another tab's 20 newer searches push its own out" {
  set_time_limit(4m)
  first = sit_at_field_a()
  first.tap(58)
  second = new_tab()
  for seed in 1..=19 { sit_down(:first, seed, tab: second).tab.click("Hint") }
  expect first.tally() == "1 of 4, 0 of 3, 100"
  sit_down(:first, 20, tab: second).tab.click("Hint")
  expect first.tally() == untouched(:wide) and first.status() == afresh
  expect first.dots() == ["1"] and first.tab.texts(css("nav footer b")) == ["100"]
}

test "a search that was never saved stays as it is when another tab gives its field up" {
  set_time_limit(120s)
  first = sit_at_field_a()
  first.touch(118)
  second = sit_at_field_a()
  second.tab.click("Give up and reveal")
  expect second.tab.is_visible("The extra row")
  first.tab.hide()
  first.tab.show()
  expect first.is_ringed(118) and first.status() == confirm_message
}

test "a page catches up while its spikes are rising, and catching up doesn't make them rise again" {
  set_time_limit(120s)
  first = sit_at_field_a()
  first.tap(58)
  second = Table { ..first, tab: new_tab() }
  second.tab.visit("/")
  first.tap(118)
  expect second.tally() == "1 of 4, 1 of 3, 100" and second.tab.is_disabled("Hint")
  wait_for_rise()
  first.tap(119)
  expect second.tally() == "1 of 4, 2 of 3, 100" and second.tab.is_enabled("Hint")
}

type Move = tap(Int) | mark(Int) | brush(Int) | join(Int) | hint | wipe | undo | give_up

fn Table.make(self, move: Move) {
  match move {
    :tap(spike) => @tap(spike)
    :mark(spike) => @right_click(spike)
    :brush(spike) => @with_chalk("Broad", () => @tap(spike))
    :join(spike) => @with_chalk("Chalk", () => @drag(0, spike))
    :hint => @tab.click("Hint")
    :wipe => @tab.click("Wipe")
    :undo => @tab.click("Undo")
    :give_up => @tab.click("Give up and reveal")
  }
}

fn Table.with_chalk(self, button: Str, write: fn()) {
  @tab.click(button)
  write()
  @tab.click("Chalk")
}

// Field A's one search, whichever page she plays it in.
data Model { round: Round, slate: Slate, is_kept: Bool = false }

fn Model.new(table: Table) -> Model { Model { round: Round(table.field), slate: Slate(Chalk {}) } }

fn Model.make(edit self, move: Move) {
  before = @saved()
  match move {
    :tap(spike) => _ = @round.tap(spike)
    :mark(spike) => _ = @slate.apply(@round, :mark(spike))
    :brush(spike) => _ = @slate.apply(@round, :tick_cluster(spike))
    :join(spike) => _ = @slate.apply(@round, :join(0, spike))
    :hint => @round.take_hint()
    :wipe => _ = @slate.apply(@round, :wipe)
    :undo => _ = @slate.apply(@round, :undo)
    :give_up => @round.give_up()
  }

  @is_kept = (@is_kept or @saved() != before) and not @round.is_over()
}

fn Model.saved(self) -> Saved {
  Saved.of(Search { dish: :wide, seed: 29, round: @round, chalk: @slate.shown(@round) }, 1)
}

fn Model.kept(self) -> Saved? {
  if @is_kept { @saved() } else { none }
}

// How a page comes to know of another's change.
type News = at_once | on_return | by_moving

test "wherever she moves, and whatever a page has heard, the field has just one search" {
  set_time_limit(4m)
  var rng = random.new(each(1..=3))
  table = sit_at_field_a()
  var model = Model(table)
  for _ in 0..60 {
    move = draw_move(edit rng)
    if rng.below(2) == 0 {
      model.make(move)
      table.make(move)
      if model.round.is_over() { table.reload() }
    } else {
      // Another page makes it, with an Undo of its own.
      var other = Model { ..model, slate: Slate(model.saved().chalk) }
      other.make(move)
      if other.kept() == model.kept() { continue }
      model = Model { ..other, slate: Slate(other.saved().chalk) }
      news = News.all[rng.below(3)]
      if news == :on_return { table.tab.hide() }
      text = model.kept().map(saved => json.encode(saved))
      table.tab.store(:local, "search/3/29", text, is_heard: news == :at_once)
      match news {
        :at_once => {}
        :on_return => table.tab.show()
        // She aimed this at a state that has gone, so it mustn't count.
        :by_moving => table.make(draw_move(edit rng))
      }

      if news != :by_moving {
        expect table.status() == if model.is_kept { back } else { afresh }
      }
    }

    if model.round.is_over() { model = Model(table) }
    expect table.tab.stored(:local, "search/3/29").map(text => json.decode<Saved>(text))
      == model.kept()
    (found, misses, score) = (model.round.found_count(), model.round.misses, model.round.score())
    expect table.tally() == "{found} of 4, {misses.size} of 3, {score}"
  }
}

fn draw_move(edit rng: random.Rng) -> Move {
  spike = [58, 43, 79, 93, 154, 118, 119, 132][rng.below(8)]
  moves: List<Move> = [:tap(spike), :mark(spike), :brush(spike), :join(spike), :hint, :wipe, :undo]
  if rng.below(12) == 0 { :give_up } else { moves[rng.below(moves.size)] }
}
