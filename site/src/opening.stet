// Decides which search an address or a dish opens, and what the page says about it.
import router
import ./dish { Dish }
import ./kept
import ./links { Link }
import ./scores
import ./search { Search }
import ./sitting { Sitting }
import ./words

const seed_count = 1_000_000

pub fn at_address() -> Sitting {
  link = Link.read(router.query("dish"), router.query("seed"))
  if link.is_damaged {
    wanted = link.dish else kept.latest(none, none)?.dish else scores.records.value.next_dish()
    return Sitting(Search.fresh(wanted, draw_seed(wanted)), words.damaged_link)
  }

  resumed(link.dish, link.seed)
    else fresh(link.dish else scores.records.value.next_dish(), link.seed)
}

// Takes any link out of the address, or a reload would go back to the link's field.
pub fn clear_address() {
  if router.query("dish") is not none or router.query("seed") is not none { router.replace("?") }
}

// The dish's most recently changed search, or else a new field.
pub fn of_dish(dish: Dish) -> Sitting { resumed(dish, none) else poured(dish) }

pub fn poured(dish: Dish) -> Sitting { fresh(dish, none) }

fn resumed(dish: Dish?, seed: Int?) -> Sitting? {
  Sitting(try kept.latest(dish, seed), words.resumed)
}

fn fresh(dish: Dish, seed: Int?) -> Sitting {
  Sitting(Search.fresh(dish, seed else draw_seed(dish)), words.introduction(dish))
}

// A field that has a kept search isn't new, and playing it afresh would replace that search.
fn draw_seed(dish: Dish) -> Int {
  claim kept.has(dish, result) returned false

  var drawn = Random.below(seed_count)
  while kept.has(dish, drawn) { drawn += 1 }
  drawn
}
