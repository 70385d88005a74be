// The words, figures and buttons beside the dish.
import icons { Icon }
import ./board { handle_chalk_key }
import ./chalking
import ./dish { Dish }
import ./game
import ./legend { Legend }
import ./round { most_misses }
import ./timeline
import ./words

pub view Panel() {
  <section class="panel">
    <Tally/>
    <p role="status">{game.sitting.message}</p>
    if timeline.followed_flaw is some(flaw) {
      <Afterward followed={flaw}/>
    } else {
      <Searching/>
    }
  </section>
}

view Tally() {
  <dl class="tally">
    <div>
      <dt>"Flaws"</dt>
      <dd>"{game.round.found_count()}" <small>" of {game.round.field.flaws.size}"</small></dd>
    </div>
    <div>
      <dt>"Misses"</dt><dd>"{game.round.misses.size}" <small>" of {most_misses}"</small></dd>
    </div>
    <div><dt>"Score"</dt><dd>"{game.round.score()}"</dd></div>
  </dl>
}

view Searching() {
  // A field that opens can scroll one of these under the second half of a double tap.
  <div class="actions">
    <button disabled={timeline.is_rising} on.click={game.take_hint()}>
      <Icon name={icons.lightbulb}/>"Hint"
    </button>
    <button disabled={timeline.is_rising} on.click={game.give_up()}>
      <Icon name={icons.eye}/>"Give up and reveal"
    </button>
  </div>
  <div
    class="actions tools"
    role="group"
    aria-label="Chalk tools"
    on.keydown={handle_chalk_key(event)}
  >
    <button aria-pressed={chalking.is_on} on.click={chalking.toggle(:chalk)}>
      <Icon name={icons.pencil}/>"Chalk"
    </button>
    <button aria-pressed={chalking.is_broad} on.click={chalking.toggle(:broad)}>
      <Icon name={icons.paint_roller}/>"Broad"
    </button>
    <button on.click={game.change_chalk(:undo)}><Icon name={icons.undo_2}/>"Undo"</button>
    <button on.click={game.change_chalk(:wipe)}><Icon name={icons.eraser}/>"Wipe"</button>
  </div>
  <Legend/>
}

view Afterward(followed: Int) {
  next = if game.round.is_cleared() { Dish.numbered(game.dish.number() + 1) } else { none }

  // The focus stays on the dish. On one of these, it would scroll the reveal off a small screen,
  // and the rest of the touch or key press that ended the search could pour the next field.
  <div class="actions">
    if next is some(dish) {
      <button class="primary" on.click={game.choose(dish)}>"Next dish"</button>
    }
    <button class.primary={next is none} on.click={game.pour(game.dish)}>
      "Pour this dish again"
    </button>
  </div>
  <div class="aside">
    <h3>"The extra row"</h3>
    <p>
      "The "
      <b class="gold">"gold row"</b>
      " stops at the "
      <b class="five">"five"</b>
      ". The white rows on either side bend in and close the gap at the "
      <b class="seven">"seven"</b> "."
      if game.dish.patches != :one { " The tints show which way each patch is turned." }
    </p>
    <div class="flaws" role="group" aria-label="Follow a flaw's row">
      for i, flaw in game.round.progress key i {
        <button
          class="small"
          class.missed={not flaw.is_found}
          aria-pressed={i == followed}
          on.click={timeline.follow_row(i)}
        >
          "{i + 1} · {if flaw.is_found { "found" } else { "missed" }}"
        </button>
      }
    </div>
  </div>
}
