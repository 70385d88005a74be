// The row of dishes to choose from, with the stars that each has earned.
import browser
import icons { Icon }
import widgets/toasts
import ./dish { Dish }
import ./game
import ./kept
import ./scores
import ./sound

pub view Shelf() {
  <nav aria-label="Dishes">
    <div class="shelf">
      for dish in Dish.all {
        stars = scores.records.value.of(dish).stars
        is_kept = kept.dishes.has(dish)
        unfinished = if is_kept { ", unfinished" } else { "" }
        <button
          class="plain"
          aria-label="Dish {dish.number()}, {dish.title}, {stars.with_noun("star", "stars")}{unfinished}"
          aria-current={if dish == game.dish { "true" } else { "false" }}
          data-tip={dish.title}
          on.click={game.choose(dish)}
        >
          <b>
            "{dish.number()}" if is_kept { <i class="dot"></i> }
          </b>
          <span class="gold">
            {"★".repeat(stars)}<span class="unearned">{"★".repeat(3 - stars)}</span>
          </span>
        </button>
      }
    </div>
    <footer>
      <p>"Best scores add up to " <b>{scores.records.value.total_score().with_commas()}</b></p>
      <button
        class="ghost icon"
        aria-label="Copy a link to this field"
        data-tip="Copy a link to this field"
        on.click={await copy_link()}
      >
        <Icon name={icons.link}/>
      </button>
      <button
        class="ghost icon"
        aria-label="Mute"
        data-tip={if sound.is_muted.value { "Sound is off" } else { "Sound is on" }}
        aria-pressed={sound.is_muted.value}
        on.click={sound.toggle()}
      >
        <Icon name={if sound.is_muted.value { icons.volume_x } else { icons.volume_2 }}/>
      </button>
    </footer>
  </nav>
}

fn copy_link() {
  page = window.location.origin + window.location.pathname
  link = "{page}?dish={game.dish.number()}&seed={game.seed}"
  if await Clipboard.write(link) {
    toasts.show("Link copied. Whoever opens it gets this same field.", kind: :success)
  } else {
    toasts.show("This browser wouldn't copy the link. It's {link}", kind: :error, duration: 0s)
  }
}
