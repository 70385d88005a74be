// What she does while the spikes are rising.
import test_tabs { BrowserTab, css, wait }
import ./playing {
  Table, back, canvas, new_tab, round_118, sit_at_field_a, sit_down, status_of, untouched,
  wait_for_rise,
}
import ./vector { Vector }

with test_tabs

test "a click does nothing while a visit's first spikes are rising" {
  tab = new_tab()
  tab.visit("/?dish=1&seed=1")
  tab.click(canvas())
  wait(2s)
  expect status_of(tab).starts_with("Nearly every spike has six neighbors.")
  tab.click(canvas())
  expect not status_of(tab).contains("Nearly every spike has six neighbors.")
}

test "after a pour, a click counts only once the spikes have finished rising" {
  table = sit_down(:pair, 1)
  table.tab.click("Dish 1, First Drop, 0 stars")
  wait(1100ms)
  table.tap_at(Vector {})
  expect table.tally() == untouched(:first)
  wait(700ms)
  table.tap_at(Vector {})
  expect table.tally() != untouched(:first)
}

test "nothing is ringed while the spikes are rising" {
  table = sit_down(:pair, 1)
  five = table.field.flaws[0].five
  table.tab.reload()
  wait(500ms)
  table.touch_twice(five)
  expect table.status().starts_with("Look along the rows.")
  wait(2s)
  expect not table.is_ringed(five)
  table.touch(five)
  expect table.tally() == untouched(:pair) and table.is_ringed(five)
}

test "nothing is chalked while the spikes are rising" {
  table = sit_at_field_a()
  table.tab.reload()
  table.tab.click("Chalk")
  expect table.is_chalking()
  table.tap(100)
  table.right_click(119)
  table.drag(132, 67)
  table.tab.press("l")
  wait(2s)
  table.point_at(table.tip(132))
  table.tab.press("l")
  table.tab.press("c")
  expect table.marks([100, 119]) == "--" and not table.is_joined(132, 67)
}

test "a broad tap ticks and says nothing while the spikes are rising" {
  table = sit_at_field_a()
  table.tab.reload()
  table.tab.click("Broad")
  table.tap(118)
  wait(2s)
  expect table.status().starts_with("Broad is on") and table.marks(round_118) == "-------"
}

test "a resumed search's chalk waits for the spikes to rise, and can't be wiped meanwhile" {
  set_time_limit(120s)
  next = sit_down(:pair, 1)
  six = next.sixes()[1]
  next.right_click(six)
  table = next.visit(:first, 1)
  table.tap(table.field.flaws[0].five)
  table.tab.click("Next dish")
  expect next.status() == back and next.marks([six]) == "-"
  wait(500ms)
  next.tab.click("Wipe")
  wait(2s)
  expect next.marks([six]) == "✓"
}

test "Hint and Give up look unavailable until the spikes have risen, whatever opened the field" {
  set_time_limit(120s)
  table = sit_down(:first, 1)
  match each("link", "dish", "pour") {
    "link" => table.tab.reload()
    "dish" => table.tab.click("Dish 2, Still Water, 0 stars")
    else => for button in ["Give up and reveal", "Pour this dish again"] {
      wait(1s)
      table.tab.click(button)
    }
  }

  buttons = ["Hint", "Give up and reveal"]
  wait(1s)
  expect buttons.all(button => table.tab.is_disabled(button))
  wait(1500ms)
  expect buttons.all(button => table.tab.is_enabled(button))
}

fn Table.middle_of(self, target: Str) -> Vector {
  box = @tab.bounding_box(target)
  Vector { x: box.x + box.width / 2.0, y: box.y + box.height / 2.0 }
}

// Touches a place on the screen, where the page has just scrolled a button.
fn Table.touch_screen(self, place: Vector, button: Str) {
  box = @tab.bounding_box(button)
  (x, y) = (place.x - box.x, place.y - box.y)
  expect 0.0 < x < box.width and 0.0 < y < box.height
  page = @tab.bounding_box(css("html"))
  @tab.finger_down(css("html"), place.x - page.x, place.y - page.y)
  @tab.finger_up()
}

fn touch_screen_tab(width: Int, height: Int) -> BrowserTab {
  tab = new_tab()
  tab.add_touch_screen()
  tab.resize(width, height)
  tab
}

// Dish 7's field 781 has flaws at 72 and 76.
test "a double tap on a dish doesn't give up the search that it resumes" {
  set_time_limit(120s)
  table = sit_down(:tremor, 781, tab: touch_screen_tab(430, 740))
  table.touch_twice(72)
  table.tab.tap("Broad")
  table.touch(110)
  ticks = table.kept_ticks()
  table.visit(:wide, 29).tab.scroll_by(css("h1"), 0.0, 2000.0)
  dish = "Dish 7, Tremor, 0 stars, unfinished"
  place = table.middle_of(dish)
  table.tab.tap(dish)

  // A page that stands still has no frames, and nor has a hidden one.
  stands_still = each(false, true)
  if stands_still { table.tab.hide() }
  wait(if stands_still { 2s } else { 600ms })
  if stands_still { table.tab.show() }
  table.touch_screen(place, "Give up and reveal")
  wait_for_rise()
  expect table.status() == back and table.tally() == "1 of 5, 0 of 3, 100"
  expect ticks.size == 7 and table.has_just_ticks(ticks)

  table.tab.tap("Give up and reveal")
  expect table.tab.is_visible("The extra row") and table.kept_keys().is_empty()
}

test "a double tap on Next dish doesn't take a hint" {
  set_time_limit(120s)
  table = sit_down(:tremor, 781, tab: touch_screen_tab(390, 800))
  table.touch_twice(72)
  before = table.visit(:island, 1)
  for spike in [42, 44, 96, 100, 140, 146] { before.touch_twice(spike) }
  place = table.middle_of("Next dish")
  table.tab.tap("Next dish")
  wait(600ms)
  table.touch_screen(place, "Hint")
  wait_for_rise()
  expect table.status() == back
  table.touch_twice(76)
  expect table.tally() == "2 of 5, 0 of 3, 200"

  table.tab.tap("Hint")
  expect table.status().ends_with("That flaw is now worth 50 points.")
}
