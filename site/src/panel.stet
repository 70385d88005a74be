// The words, figures and buttons beside the dish.
import ./game
import ./round { most_misses }
import ./words

pub view Panel() {
  <section class="panel">
    <Tally/>
    <p role="status">{status()}</p>
  </section>
}

fn status() -> Text {
  if game.last_tap is some(tap) { return words.after_tap(game.round, tap.spike, tap.verdict) }
  words.introduction(game.dish)
}

view Tally() {
  <dl class="tally">
    <div>
      <dt>"Flaws"</dt>
      <dd>"{game.round.found_count()}" <small>" of {game.round.field.flaws.size}"</small></dd>
    </div>
    <div>
      <dt>"Misses"</dt><dd>"{game.round.misses.size}" <small>" of {most_misses}"</small></dd>
    </div>
    <div><dt>"Score"</dt><dd>"{game.round.score()}"</dd></div>
  </dl>
}
