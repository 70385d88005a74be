// The player's best result on each dish.
import json { Json }
import ./dish { Dish }
import ./round { Round, Stars }

pub data Best { score: u16 = 0, stars: Stars = 0 }
Best is Json

// A search counts for its score however it ended.
pub fn Best.of(round: Round) -> Best {
  claim result.score == round.score() and result.stars == round.stars()

  Best { score: u16(round.score()), stars: round.stars() }
}

// The keys are the dishes' names.
pub data Records { best: Map<Text, Best> = Map() }
pub Records is Json

pub fn Records.of(self, dish: Dish) -> Best { @best.get(dish.name) else Best {} }

pub fn Records.add(edit self, dish: Dish, outcome: Best) {
  claim @of(dish).score == max(old @of(dish).score, outcome.score)
  claim @of(dish).stars == max(old @of(dish).stars, outcome.stars)
  claim every other: Dish { other == dish or @of(other) == old @of(other) }

  before = @of(dish)
  @best[dish.name] = Best {
    score: max(before.score, outcome.score),
    stars: max(before.stars, outcome.stars),
  }
}

pub fn Records.total_score(self) -> Int { Dish.all.sum(dish => Int(@of(dish).score)) }

// Where a returning player takes up the game.
pub fn Records.next_dish(self) -> Dish {
  claim every dish: Dish {
    if Int(dish) < Int(result) { @of(dish).stars > 0 }
  }

  claim @of(result).stars == 0 or result == :night

  Dish.all.first_where(dish => @of(dish).stars == 0) else Dish.night
}
