// The search that's in the dish, and the four moves that change it: a tap, chalk, a hint and giving
// up. A page that's behind another drops a move, since she aimed it at a state that has gone.
import ./chalk { Change, Slate }
import ./chalking
import ./dish { Dish }
import ./following
import ./kept
import ./opening
import ./records { Best }
import ./round { tapped }
import ./scores
import ./sitting { Sitting, Tap }
import ./sound
import ./timeline { rise_time }
import ./words

pub var sitting = opening.at_address()

// These spare a view from being drawn again when some other part of the sitting changes. The moves
// and their claims read `sitting` itself, since the prover can't follow `round` or `chalk`.
pub live dish = @sitting.dish
pub live seed = @sitting.seed
pub live round = @sitting.round
pub live chalk = @sitting.chalk()

// Starts over, with a new field of the given dish.
pub fn pour(next: Dish) { open(opening.poured(next)) }

// A stray click on the dish that's being searched doesn't leave the search.
pub fn choose(chosen: Dish) {
  if chosen != @dish or @round.is_over() { open(opening.of_dish(chosen)) }
}

fn open(take next: Sitting) {
  take_up(next)
  chalking.put_down()
  timeline.start_over()
  Window.focus("dish")
  opening.clear_address()
}

pub fn take_up(take next: Sitting) { @sitting = next }

pub fn say(message: Str) { @sitting.message = message }

pub fn drop_ring() { @sitting.ringed = none }

// A finger often lands on the wrong spike, so a tap that could score or miss has to be confirmed.
pub fn touch(spike: Int) {
  proved require not chalking.is_on
  claim old @sitting.ringed == spike or @sitting.round == old @sitting.round

  // A first tap only rings the spike, and does just the same whatever its count is.
  spec is_first = old @sitting.round.is_at_stake(spike) and old @sitting.ringed != spike
  claim if is_first and old timeline.age >= rise_time {
    @sitting.ringed == spike
      and @sitting.message == words.ringed
      and identical(@sitting.last_tap, old @sitting.last_tap)
  }

  claim if old timeline.age < rise_time { @sitting.ringed == old @sitting.ringed }

  // Any other tap is taken.
  claim tap(spike) called or is_first or old timeline.age < rise_time

  if timeline.is_rising { return }
  if @sitting.round.is_at_stake(spike) and @sitting.ringed != spike {
    @sitting.ringed = spike
    say(words.ringed)
  } else {
    tap(spike)
  }
}

pub fn tap(spike: Int) {
  // While chalk is on, nothing that the player does on the dish scores or misses.
  proved require not chalking.is_on
  claim if @sitting.round.is_over() and not old @sitting.round.is_over() { finish called }

  // The player may leave at any moment, so the records never fall behind the search.
  spec played = tapped(old @sitting.round, spike)
  claim if played.score() != old @sitting.round.score() {
    scores.add(old @sitting.dish, Best.of(played)) called or @sitting.round == old @sitting.round
  }

  claim if played != old @sitting.round and not played.is_over() {
    Sitting.keep called or @sitting.round == old @sitting.round
  }

  // `touch` relies on this, for the taps that it takes without a ring.
  claim if played == old @sitting.round { @sitting.round == old @sitting.round }

  claim if old timeline.age < rise_time { @sitting.round == old @sitting.round }

  // A spike can't be tapped until it has reached the place where it's counted.
  if timeline.is_rising { return }
  if @sitting.round.is_over() {
    if @sitting.round.field.flaw_at(spike) is some(flaw) { timeline.follow_row(flaw) }
    return
  }

  if following.is_behind() { return following.look_soon() }
  drop_ring()
  verdict = @sitting.round.tap(spike)
  is_unfinished = not @sitting.round.is_over()
  if verdict is :found(_) { scores.add(@sitting.dish, Best.of(@sitting.round)) }
  if is_unfinished and verdict is :found(_) | :miss { @sitting.keep() }
  @sitting.last_tap = Tap { spike, age: timeline.age }
  say(words.after_tap(@sitting.round, spike, verdict))
  if verdict is :found(_) | :miss {
    sound.play_count(@sitting.round.field.mesh.neighbor_count(spike))
  }

  if @sitting.round.is_over() { finish() }
}

pub fn change_chalk(change: Change) {
  // Chalk never scores, costs anything or plays a note.
  claim @sitting.round == old @sitting.round
  claim never uses sound.play_note
  claim never uses scores.add

  claim if old timeline.age < rise_time { identical(@sitting.slate, old @sitting.slate) }
  claim after Slate.apply(_, _, _) returned true { Sitting.keep called }

  if timeline.is_rising { return }
  if following.is_behind() { return following.look_soon() }
  is_changed = @sitting.slate.apply(@sitting.round, change)
  if is_changed { @sitting.keep() }
  if change is :tick_cluster(_) {
    say(if is_changed { words.ticked } else { words.nothing_to_tick })
  }
}

// Asking again draws the same hint again, at no more cost.
pub fn take_hint() {
  claim if @sitting.round != old @sitting.round { Sitting.keep called }
  claim if old timeline.age < rise_time { @sitting.round == old @sitting.round }

  if timeline.is_rising or @sitting.round.is_over() { return }
  if following.is_behind() { return following.look_soon() }
  if @sitting.round.hinted_flaw() is none {
    @sitting.round.take_hint()
    @sitting.keep()
  }

  timeline.start_hint()
  say(words.hint)
}

pub fn give_up() {
  claim if old timeline.age >= rise_time and not old @sitting.round.is_over() {
    finish called or following.is_behind returned true
  }

  claim if old timeline.age < rise_time { @sitting.round == old @sitting.round }

  if timeline.is_rising or @sitting.round.is_over() { return }
  if following.is_behind() { return following.look_soon() }
  @sitting.round.give_up()
  finish()

  // Its button has gone, and on a phone the dish may have been scrolled away to reach it.
  Window.focus("dish")
}

fn finish() {
  claim scores.add(old @sitting.dish, Best.of(old @sitting.round)) called
  claim kept.forget(old @sitting.dish, old @sitting.seed) called

  kept.forget(@sitting.dish, @sitting.seed)
  scores.add(@sitting.dish, Best.of(@sitting.round))
  drop_ring()
  chalking.put_down()
  timeline.start_ending()
  say(words.outcome(@sitting.round))
  if @sitting.round.is_cleared() { sound.play_cleared() }
}
