// What an address asks for. A link names a dish and a seed, so that two people can search the same
// field.
import ./dish { Dish }

// It has a seed only if it's whole, since half a link would grow some other field.
pub data Link { dish: Dish?, seed: Int?, is_damaged: Bool }

// Reads the `dish` and `seed` of an address, either of which may be missing.
pub fn Link.read(dish_text: Str?, seed_text: Str?) -> Link {
  spec number = dish_text?.to_int() else 0
  spec is_whole = 1 <= number <= 8 and seed_text?.to_int() is not none
  claim result.dish?.number() == if 1 <= number <= 8 { some(number) } else { none }
  claim result.seed == if is_whole { seed_text?.to_int() } else { none }
  claim result.is_damaged == ((dish_text is not none or seed_text is not none) and not is_whole)

  dish = named_dish(dish_text)
  seed = if dish is none { none } else { seed_text?.to_int() }
  Link { dish, seed, is_damaged: seed is none and (dish_text is not none or seed_text is not none) }
}

fn named_dish(text: Str?) -> Dish? { Dish.numbered(try text?.to_int()) }

// Any dish and seed that are written into a link are read back, and it isn't called damaged.
pub proof fn a_copied_link_is_whole(dish: Dish, seed: Int) {
  claim Link.read("{dish.number()}", "{seed}") == Link { dish, seed, is_damaged: false }
}
