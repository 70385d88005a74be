// Follows other pages on the same field, such as a second tab, or this page before Back.
//
// The page looks at storage when it hears of a change, and when she returns to it. In case it has
// missed both, every move in game.stet asks `is_behind` first.
import storage
import ./chalking
import ./game
import ./kept
import ./scores
import ./search { Search }
import ./sitting { Sitting }
import ./sound
import ./words

var looks_asked_for = 0

live other_pages = storage.watch(kept.prefix, on.outside_change: look_soon())

// A page can miss other pages' saves while she's away from it.
task look_on_return {
  loop {
    await Window.wait_for(["visibilitychange", "focus"])
    look_soon()
  }
}

// The look comes once the event has been handled, so a move never has the search replaced under it.
pub fn look_soon() { @looks_asked_for += 1 }

task look_at_storage {
  restart on @looks_asked_for

  // Opening a field may have dropped an impossible search, whose dish then loses its dot.
  restart on game.dish, game.seed

  if not game.round.is_over() and is_behind() { catch_up() }
  kept.list_dishes()
}

// Whether another page has changed this field's search since this one last knew of it.
pub fn is_behind() -> Bool {
  claim result == not any kept.read(dish, seed) returned newest {
    dish == old game.sitting.dish
      and seed == old game.sitting.seed
      and newest == old game.sitting.last_kept
  }

  kept.read(game.sitting.dish, game.sitting.seed) != game.sitting.last_kept
}

// The field is the same, so its spikes don't rise again. Chalk stays on, or else a tap that she
// means as a note would be a guess.
fn catch_up() {
  claim never uses kept.keep
  claim never uses scores.add
  claim never uses sound.play_note
  claim game.sitting.ringed is none and chalking.grip == old chalking.grip

  (dish, seed, field) = (game.dish, game.seed, game.round.field)
  if kept.read(dish, seed) is some(saved) and kept.resume(saved, field) is some(search) {
    game.take_up(Sitting(search, words.resumed))
  } else {
    game.take_up(Sitting(Search.untouched(dish, seed, field), words.afresh))
  }
}
