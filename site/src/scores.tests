// The best stars and scores that the browser keeps.
import test_tabs { css, open_tab, wait }
import ./playing { Table, new_tab, sit_down, untouched }

with test_tabs

const total = "nav footer b"

test "stars and scores outlast a reload, which takes up the first dish that isn't cleared" {
  table = sit_down(:first, 1)
  table.tab.click("Hint")
  table.tap(table.field.flaws[0].five)
  expect table.status() == "You found the flaw! That's 2 stars, with one lost for taking a hint."
  expect table.tab.count(css(".stars .earned")) == 2
  table.tab.visit("/")
  expect table.tab.texts(css("h2")) == ["Dish 2 of 8 Still Water"]
  expect table.tab.is_visible("Dish 1, First Drop, 2 stars")
  expect table.tab.texts(css(".shelf .unearned"))[..2] == ["★", "★★★"]
  expect table.tab.texts(css(total)) == ["50"]
}

test "a worse try keeps the best, and two open tabs both add to it" {
  set_time_limit(120s)
  (one, other) = (sit_down(:pair, 1), sit_down(:first, 1))
  for flaw in one.field.flaws { one.tap(flaw.five) }
  other.tap(other.sixes()[0])
  other.tap(other.field.flaws[0].seven)
  expect one.status() == "You found all 2 flaws! That's 3 stars, for a perfect search."
  expect other.status() == "You found the flaw! That's 2 stars, with one lost for missing."

  one.tab.click("Pour this dish again")
  wait(1s)
  one.tab.click("Give up and reveal")
  expect one.tally() == untouched(:pair) and one.tab.is_visible("Pour this dish again")
  expect one.tab.is_visible("Dish 2, Still Water, 3 stars")
  expect one.tab.texts(css(total)) == ["300"] and other.tab.texts(css(total)) == ["300"]
}

test "a broken link or broken records give the first dish" {
  tab = new_tab()
  tab.store(:local, "records", `{"best":{"first":{"score":100,"stars":9}}}`)
  tab.visit(each("/?dish=9&seed=x", "/?dish=0&seed=-9223372036854775808", "/?dish=&seed="))
  expect tab.texts(css("h2")) == ["Dish 1 of 8 First Drop"]
  expect tab.texts(css(total)) == ["0"]
}

// It finds two of dish 3's four flaws, the second after a hint.
fn score_150(table: Table) {
  table.tap(table.field.flaws[3].five)
  table.tab.click("Hint")
  table.tap(table.field.flaws[0].seven)
}

test "the score of a search that's given up, or ends on the third miss, is kept without stars" {
  gives_up = each(false, true)
  table = sit_down(:wide, 1)
  score_150(table)
  expect table.tab.texts(css(total)) == ["150"]
  if gives_up {
    table.tab.click("Give up and reveal")
  } else {
    for six in table.sixes()[..3] { table.tap(six) }
  }

  expect table.tab.texts(css(total)) == ["150"] and table.tab.count(css(".stars")) == 0
  expect table.tab.stored(:local, "records") == `{"best":{"wide":{"score":150,"stars":0}}}`
  table.tab.visit("/")
  expect table.tab.texts(css(total)) == ["150"]
  expect table.tab.is_visible("Dish 3, Deep Field, 0 stars")
}

test "the points of a search that's cut short by another dish, a reload or closing are kept" {
  way = each("another dish", "reload", "close")
  table = sit_down(:wide, 1)
  score_150(table)
  match way {
    "another dish" => table.tab.click("Dish 1, First Drop, 0 stars")
    "reload" => table.tab.reload()
    else => table.tab.close()
  }

  expect open_tab("/").texts(css(total)) == ["150"]
}

test "a search that's left for another dish is saved under its own, and not the next" {
  table = sit_down(:wide, 1)
  score_150(table)
  table.tab.click("Dish 1, First Drop, 0 stars")
  wait(1s)
  table.tab.click("Give up and reveal")
  expect table.tab.stored(:local, "records")
    == `{"best":{"wide":{"score":150,"stars":0},"first":{"score":0,"stars":0}}}`
}

test "a miss and a hint together leave one star, which opens the way to the next dish" {
  table = sit_down(:first, 1)
  table.tap(table.sixes()[0])
  table.tab.click("Hint")
  table.tap(table.field.flaws[0].seven)
  expect table.status()
    == "You found the flaw! That's 1 star, with one lost for missing and one for taking a hint."
  expect table.tab.count(css(".stars .earned")) == 1 and table.tab.is_visible("Next dish")
  table.tab.visit("/")
  expect table.tab.is_visible("Dish 1, First Drop, 1 star")
  expect table.tab.texts(css("h2")) == ["Dish 2 of 8 Still Water"]
}

// Results are saved under the names of Dish's cases, so renaming one would lose its results.
const saved_long_ago = """
  \{"best":\{
    "first":\{"score":100,"stars":3}, "pair":\{"score":150,"stars":2},
    "wide":\{"score":350,"stars":1}, "shiver":\{"score":300,"stars":3},
    "seam":\{"score":400,"stars":2}, "island":\{"score":550,"stars":1},
    "tremor":\{"score":500,"stars":3}, "night":\{"score":650,"stars":2}
  }}
  """

test "results that were saved long ago still show, each on its own dish" {
  tab = new_tab()
  tab.store(:local, "records", saved_long_ago)
  tab.visit("/")
  expect tab.texts(css(total)) == ["3,000"]
  expect tab.texts(css("h2")) == ["Dish 8 of 8 Night Tide"]
  for label in [
    "Dish 1, First Drop, 3 stars",
    "Dish 2, Still Water, 2 stars",
    "Dish 3, Deep Field, 1 star",
    "Dish 4, Shiver, 3 stars",
    "Dish 5, The Seam, 2 stars",
    "Dish 6, The Island, 1 star",
    "Dish 7, Tremor, 3 stars",
    "Dish 8, Night Tide, 2 stars",
  ] {
    expect tab.is_visible(label)
  }
}

test "a search still ends in its reveal when the browser can save nothing" {
  table = sit_down(:first, 1)
  table.tab.set_storage_full(true)
  table.tap(table.field.flaws[0].five)
  expect table.tally() == "1 of 1, 0 of 3, 100" and table.tab.is_visible("Next dish")
  expect table.tab.stored(:local, "records") is none
}
