// A link holds only a dish's number and a seed, so the field has to be grown from those in the same
// way for good. If the figures here stop matching, then links that have already been sent no longer
// open their fields. Mend the code, and not the figures.
import codec
import sha256 { sha256 }
import test_tabs { css, wait }
import ./dish { Dish }
import ./growth { grow }
import ./playing {
  copy_link, new_tab, sit_at_field_a, sit_down, status_of, untouched, wait_for_rise,
}
import ./vector { Vector }
import ./words { introduction }

// It takes many seeds to notice a change in which fields are only just accepted.
const seeds = List.filled_by(30, i => i * 34_482) + [1, 999_999]

// A digest of where the rim, the spikes and the flaws are in the fields of those seeds.
fn fingerprint(dish_number: Int) -> Text {
  dish = Dish.numbered(dish_number) else panic("no such dish")
  var layout = ""
  for seed in seeds {
    field = grow(dish, seed)
    layout += "rim {field.mesh.inner_radius}\n"
    for point in field.mesh.points { layout += "spike {point.x} {point.y}\n" }
    for flaw in field.flaws { layout += "flaw {flaw.five} {flaw.seven}\n" }
  }

  codec.hex(sha256(layout)[..8])
}

test fingerprint {
  1 => "11ce07878b17e86d"
  2 => "115f4f725b1541f2"
  3 => "a03d2826a1fb525b"
  4 => "24e4129da9336bff"
  5 => "63c03aa560803a16"
  6 => "2938c3ac9d36131b"
  7 => "5408a7862b06f0dd"
  8 => "05d8a2f1133d38dc"
}

test "a link that was sent long ago has its flaws in the same places" with test_tabs {
  tab = new_tab()

  // The friend's own progress doesn't choose the dish.
  tab.store(:local, "records", `{"best":{"first":{"score":100,"stars":3}}}`)
  table = sit_down(:seam, 271828, tab: tab, address: "/?dish=5&seed=271828")
  expect tab.texts(css("h2")) == ["Dish 5 of 8 The Seam"]
  for (x, y) in [(-1.56, -3.3), (-4.39, 1.58), (0.1, -0.23), (2.48, 2.31)] {
    table.tap_at(Vector { x, y })
  }

  expect table.tally() == "4 of 4, 0 of 3, 400"
}

test "every pour and every visit has a new field, but a link's outlasts a reload" with test_tabs {
  tab = sit_down(:first, 7).tab
  tab.reload()
  var links: List<Text> = [copy_link(tab)]
  expect links == ["dish=1&seed=7"]
  for _ in 0..2 {
    wait_for_rise()
    tab.click("Give up and reveal")
    wait(1s)
    tab.click("Pour this dish again")
    links.push(copy_link(tab))
    tab.reload()
    links.push(copy_link(tab))
  }

  expect links.all(link => link.starts_with("dish=1&seed="))
  expect Set.of(links).size == 5

  // With only a few seeds to draw from, a player would soon meet a field again.
  expect links.any(link => (link.cut_last('=').1?.to_int() else 0) > 100_000)
}

const damaged = "That link is damaged, so this is a new field, and not the one that was sent."

test "a damaged link says so, and opens a new field each time" with test_tabs {
  set_time_limit(120s)
  (query, number) = each(
    ("dish=3&seed=29.", 3),
    ("dish=3&seed=", 3),
    ("dish=3", 3),
    ("dish=3&seed=9223372036854775808", 3),
    ("dish=9&seed=29", 1),
    ("seed=29", 1),
    ("dish", 1),
  )
  tab = new_tab()
  tab.visit("/?{query}")
  expect status_of(tab) == damaged
  first = copy_link(tab)
  expect first.starts_with("dish={number}&seed=") and not first.ends_with("=29")
  tab.reload()
  expect status_of(tab) == damaged and copy_link(tab) != first
}

test "a damaged link with no dish opens the one that she's up to, and only it says so"
    with test_tabs {
  tab = new_tab()
  tab.store(:local, "records", `{"best":{"first":{"score":100,"stars":3}}}`)
  tab.visit("/?dish=0&seed=29")
  expect tab.texts(css("h2")) == ["Dish 2 of 8 Still Water"] and status_of(tab) == damaged
  tab.click("Dish 3, Deep Field, 0 stars")
  expect status_of(tab) == introduction(:wide)
  tab.reload()
  expect status_of(tab) == introduction(:pair)
}

test "a whole link opens its field, whatever its seed and the rest of its address" with test_tabs {
  set_time_limit(120s)
  (seed, rest) =
    each((29, "&utm_source=chat"), (-4, ""), (0, ""), (1_000_000, ""), (Int.min_value(), "#top"))
  table = sit_down(:wide, seed, address: "/?dish=3&seed={seed}{rest}")
  expect table.status() == introduction(:wide)
  for flaw in table.field.flaws { table.tap(flaw.five) }
  expect table.tally() == "4 of 4, 0 of 3, 400"
}

test "an address with no dish and no seed isn't a damaged link" with test_tabs {
  tab = new_tab()
  tab.visit(each("/", "/?utm_source=chat"))
  expect status_of(tab) == introduction(:first)
}

test "a copied link names the field that's in the dish" with test_tabs {
  table = sit_down(:first, 1)
  table.tab.click("Dish 5, The Seam, 0 stars")
  shared = table.poured(:seam)
  wait(2s)
  for flaw in shared.field.flaws { shared.tap(flaw.five) }
  expect shared.tally() == "4 of 4, 0 of 3, 400"
}

test "a linked field earns its stars even after she has seen its answers" with test_tabs {
  set_time_limit(120s)
  table = sit_at_field_a()
  table.tab.click("Give up and reveal")
  table.reload()
  expect table.tally() == untouched(:wide) and table.status() == introduction(:wide)
  for spike in [58, 79, 93, 154] { table.tap(spike) }
  expect table.tally() == "4 of 4, 0 of 3, 400"
  expect table.status() == "You found all 4 flaws! That's 3 stars, for a perfect search."
  expect table.tab.is_visible("Dish 3, Deep Field, 3 stars")
}

test "a link that's cut short inside its seed opens another field without a word" with test_tabs {
  set_time_limit(120s)
  table = sit_at_field_a()
  table.tap(58)
  other = table.visit(:wide, 2)
  expect other.tally() == untouched(:wide) and other.status() == introduction(:wide)
  expect other.kept_keys() == ["search/3/29"]
  expect copy_link(other.tab) == "dish=3&seed=2"
  expect other.tab.is_visible("Link copied. Whoever opens it gets this same field.")
}
