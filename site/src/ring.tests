// The ring by which a finger confirms its tap.
import test_tabs { css, wait }
import ./playing {
  Listener, canvas, confirm_message, gray, pitches, sit_at_phone, sit_down, ticked, untouched,
}
import ./speaker { Speaker }
import ./vector { Vector }

with test_tabs, Speaker = Listener {}

test "a finger that lands on the spike behind a five only rings it, and can try again" {
  table = sit_at_phone()
  expect table.tip(48) == Vector { x: 3.91, y: -3.565 }
  table.touch_pixel(table.pixel(table.tip(48)) - Vector { y: 4.0 })
  expect table.is_ringed(47) and not table.is_ringed(48)
  expect table.tally() == untouched(:night) and table.status() == confirm_message

  table.touch(48)
  expect table.is_ringed(48) and not table.is_ringed(47)
  expect table.tally() == untouched(:night) and table.status() == confirm_message

  table.touch(48)
  expect table.tally() == "1 of 7, 0 of 3, 100" and not table.is_ringed(48)
}

test "a tap on the rim or a pour takes the ring away, and a mouse needs none" {
  set_time_limit(120s)
  table = sit_at_phone()
  table.touch(48)
  table.touch(0)
  expect table.status().starts_with("The small spikes at the rim") and not table.is_ringed(48)
  table.touch(48)
  expect table.tally() == untouched(:night) and table.is_ringed(48)

  table.tab.click("Dish 7, Tremor, 0 stars")
  poured = table.poured(:tremor)
  wait(2s)
  expect not poured.is_ringed(48)

  table.visit(:night, 11).tap(48)
  expect table.tally() == "1 of 7, 0 of 3, 100"
}

test "a finger's tap on either number of a found flaw acts at once, and takes the ring away" {
  table = sit_down(:pair, 1)
  (flaw, six) = (table.field.flaws[0], table.sixes()[0])
  table.touch_twice(flaw.five)
  for spike in [flaw.five, flaw.seven] {
    table.touch(six)
    expect table.is_ringed(six)
    table.touch(spike)
    expect table.status().starts_with("You've found that flaw already.")
    expect table.tally() == "1 of 2, 0 of 3, 100" and not table.is_ringed(six)
  }
}

test "a click or a key acts at once on another spike, and takes the ring away" {
  is_key = each(false, true)
  table = sit_down(:pair, 1)
  (five, six) = (table.field.flaws[0].five, table.sixes()[0])
  table.touch(six)
  table.point_at(table.tip(five))
  expect table.is_ringed(six)
  if is_key { table.tab.press_in(canvas(), "enter") } else { table.tap(five) }
  expect table.tally() == "1 of 2, 0 of 3, 100" and not table.is_ringed(six)
}

test "a hint leaves the ring, and its second tap scores what the flaw is worth by then" {
  table = sit_down(:pair, 1)
  seven = table.field.flaws[0].seven
  table.touch(seven)
  table.tab.tap("Hint")
  wait(2s)
  expect table.is_ringed(seven)
  table.touch(seven)
  expect table.tally() == "1 of 2, 0 of 3, 50"
}

test "giving up takes the ring away, and in the reveal a finger acts at once" {
  table = sit_down(:pair, 1)
  six = table.sixes()[0]
  table.touch(six)
  table.tab.tap("Give up and reveal")
  expect not table.is_ringed(six)
  table.touch(table.field.flaws[1].seven)
  expect table.tab.texts(css(".flaws [aria-pressed=true]")) == ["2 · missed"]
  table.touch(six)
  expect table.status().starts_with("Here's what was hiding.") and not table.is_ringed(six)
}

test "a five, a six and a seven get the same ring and message, and nothing else is drawn" {
  set_time_limit(120s)
  table = sit_down(:first, 1)
  flaw = table.field.flaws[0]
  spike = each(flaw.five, flaw.seven, table.sixes()[0])
  tip = table.tip(spike)

  // The light is held on the spike throughout, so only the tap can change the picture.
  at = table.pixel(tip)
  table.tab.finger_down(canvas(), at.x, at.y)
  wait(2s)
  table.tab.finger_up()
  var places: List<Vector> = [tip]
  for neighbor in table.field.mesh.neighbors[spike] {
    toward = table.tip(neighbor) - tip
    places.extend([tip + toward.limited_to(0.15), tip + toward.limited_to(0.5), tip + toward])
  }

  // A ripple would spread along these.
  places.extend(List.filled_by(30, i => tip + Vector { x: 0.5 + 0.05 * F64(i) }))
  before = places.map(place => table.color_at(place))

  table.touch(spike)
  expect table.is_ringed(spike) and table.status() == confirm_message
  expect places.map(place => table.color_at(place)) == before
  for x in [-0.38, -0.3, 0.3, 0.38] { expect table.brightness_at(tip + Vector { x }) == 765 }
}

test "a ring waits in silence while she moves the light and counts, until she taps it again" {
  set_time_limit(120s)
  table = sit_at_phone()
  table.touch(47)
  table.tab.finger_down(canvas(), 80.0, 200.0)
  table.tab.finger_move(canvas(), 300.0, 220.0)
  table.tab.finger_up()
  wait(10s)
  expect table.is_ringed(47) and pitches().is_empty()

  table.touch(47)
  wait(1s)
  expect table.tally() == "0 of 7, 1 of 3, 0" and pitches() == List.filled(6, -12)
  table.touch(47)
  expect table.status() == "It still has six neighbors, but a spike only costs one miss."
  expect table.tally() == "0 of 7, 1 of 3, 0"
}

test "chalk takes a finger's ring away and needs none, and a marked spike plays as any other" {
  set_time_limit(120s)
  table = sit_at_phone()
  table.tab.resize(390, 800, pixel_ratio: 3.0)
  table.touch(47)
  expect table.is_ringed(47)
  table.tab.tap("Chalk")
  expect not table.is_ringed(47) and table.status() != confirm_message
  table.touch(47)
  expect table.marks([47]) == "✓"

  table.tab.tap("Chalk")
  table.touch(47)
  expect table.marks([47]) == "✓" and table.brightness_at(table.tip(47) - Vector { y: 0.34 }) == 765
  expect table.tally() == untouched(:night) and table.status() == confirm_message
  table.touch(47)
  wait(1s)
  expect table.tally() == "0 of 7, 1 of 3, 0" and table.badge(47) == gray
  expect table.marks([47]) == "-"
}

test "Broad takes a finger's ring away and needs none, and goes off with the search" {
  set_time_limit(120s)
  table = sit_at_phone()
  table.tab.resize(390, 800, pixel_ratio: 3.0)
  table.touch(47)
  expect table.is_ringed(47)
  table.tab.tap("Broad")
  expect not table.is_ringed(47)
  table.touch(180)
  cluster = [180, 162, 163, 179, 181, 190, 200]
  expect table.status() == ticked and table.has_just_ticks(cluster)

  table.tab.tap("Give up and reveal")
  table.tab.press("b")
  expect table.marks(cluster) == "-------" and not table.is_chalking()
  wait(1s)
  table.tab.tap("Pour this dish again")
  expect table.tab.attribute("Broad", "aria-pressed") == "false" and not table.is_chalking()
}
