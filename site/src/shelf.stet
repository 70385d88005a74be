// The row of dishes to choose from, with the stars that each has earned.
import ./dish { Dish }
import ./game

pub view Shelf() {
  <nav aria-label="Dishes">
    <div class="shelf">
      for dish in Dish.all {
        stars = game.records.value.of(dish).stars
        <button
          class="plain"
          aria-label="Dish {dish.number()}, {dish.title}, {stars.with_noun("star", "stars")}"
          aria-current={if dish == game.dish { "true" } else { "false" }}
          data-tip={dish.title}
          on.click={game.choose(dish)}
        >
          <b>"{dish.number()}"</b>
          <span class="gold">
            {"★".repeat(stars)}<span class="unearned">{"★".repeat(3 - stars)}</span>
          </span>
        </button>
      }
    </div>
    <footer>
      <p>"Best scores add up to " <b>{game.records.value.total_score().with_commas()}</b></p>
    </footer>
  </nav>
}
