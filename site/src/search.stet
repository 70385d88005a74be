// A search of a field with its chalk, and the form in which it's saved.
import json { Json }
import ./chalk { Chalk }
import ./dish { Dish }
import ./field { Field }
import ./growth { grow }
import ./round { Progress, Round }

pub data Search { dish: Dish, seed: Int, round: Round, chalk: Chalk }

pub fn Search.fresh(dish: Dish, seed: Int) -> Search {
  Search.untouched(dish, seed, grow(dish, seed))
}

// The same, for a field that has already been grown.
pub fn Search.untouched(dish: Dish, seed: Int, take field: Field) -> Search {
  Search { dish, seed, round: Round(field), chalk: Chalk {} }
}

// The field is grown again from its dish and seed. Of two searches, the one with the higher `order`
// was changed later. That's a count and not a time, since a clock can be set back.
pub data Saved {
  dish: Dish,
  seed: Int,
  order: Size,
  progress: List<Progress>,
  misses: List<Int>,
  chalk: Chalk,
}

pub Saved is Json { is_saved = true }

pub fn Saved.of(search: Search, order: Size) -> Saved {
  (dish, seed, round, chalk) = (search.dish, search.seed, search.round, search.chalk)
  Saved { dish, seed, order, progress: round.progress, misses: round.misses, chalk }
}

// It's none if no unfinished search of the field could have been saved like this.
pub fn Saved.resume(self, take field: Field) -> Search? {
  round = try Round.resume(field, @progress, @misses)
  if not @chalk.fits(round) { return none }
  Search { dish: @dish, seed: @seed, round, chalk: @chalk }
}

// Any unfinished search comes back just as it was, so it plays on as if it had never been left.
pub proof fn a_saved_search_resumes(search: Search, order: Size) {
  require not search.round.is_over() and search.chalk.fits(search.round)
  claim Saved.of(search, order).resume(search.round.field) == search
}
