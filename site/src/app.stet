import widgets/toasts { ToastList }
import widgets/tooltips { Tooltips }
import ./board { Board }
import ./dish { Dish }
import ./following
import ./game
import ./kept
import ./panel { Panel }
import ./round { Round }
import ./scores
import ./shelf { Shelf }
import ./sound
import ./speaker { Speaker, WebAudio }

with Speaker = WebAudio {}

// Only a tap scores, and `game.tap` is proved to save what it earns. Both of these are proved to
// finish a search that they end.
claim never uses Round.tap except [game.tap]
claim never uses Round.give_up except [game.give_up]

// A hint is the only other move that changes a round. All three are proved to leave it alone while
// the spikes are rising.
claim never uses Round.take_hint except [game.take_hint]

// Nothing else puts another search in the dish.
claim never uses game.take_up except [game.open, following.catch_up]

// A finger's tap can't go round `end_press`, which is proved to have it confirmed.
claim never uses game.tap except [board.end_press, board.handle_key]

// Nothing else writes to storage, so no other handler can overwrite the best results. `kept.write`
// is proved to stay among the keys of searches.
claim never uses Storage.set except [scores.add, sound.toggle, kept.write]

// No handler saves or forgets a search until it has seen that no other page has changed it. The
// only other writes drop one that's unreadable or impossible.
claim before kept.keep(_) { following.is_behind returned false }
claim before kept.forget(_, _) { following.is_behind returned false }
claim never uses kept.write except [kept.keep, kept.forget, kept.read_all, kept.resume]

// Every note goes by way of `play_note`, which is proved to keep quiet while the sound is off.
claim never uses Speaker.play except [sound.play_note]

view Page() {
  <main class="dark">
    <header>
      <h1>"The Spike With " <em>"Five"</em> " Neighbors"</h1>
      <h2><small>"Dish {game.dish.number()} of {Dish.all.size} "</small>{game.dish.title}</h2>
      if game.round.is_cleared() { <Stars count={game.round.stars()}/> }
    </header>
    <Board/>
    <Panel/>
    <Shelf/>
    <Tooltips/>
    <ToastList/>
  </main>
}

view Stars(count: Int) {
  <div class="stars" role="img" aria-label={count.with_noun("star", "stars")}>
    for i in 0..3 {
      <span class.earned={i < count} style.animation-delay="{600 + i * 220}ms">"★"</span>
    }
  </div>
}
