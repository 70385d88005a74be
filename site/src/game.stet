// The state of the game, and everything that can change it.
import ./chalk { Chalk, Change, Slate }
import ./dish { Dish }
import ./following
import ./kept
import ./opening
import ./records { Best }
import ./round { Round, tapped }
import ./scores
import ./sitting { Sitting, Tap }
import ./sound
import ./timeline { rise_time }
import ./words

pub var sitting = opening.at_address()

// These spare a view from being drawn again when some other part of the sitting changes. Claims and
// the code that they cover read `sitting` itself, since the prover can't see through these.
pub live dish = @sitting.dish
pub live seed = @sitting.seed
pub live round = @sitting.round
pub live chalk = @sitting.chalk()

// Broad is a way of holding the chalk, so it can't be on while chalk is off.
pub type Grip = off | fine | broad

pub var grip = Grip.off

// While this is on, the board turns taps and drags into chalk.
pub live is_chalking = @grip != :off
pub live is_broad = @grip == :broad

// Starts over, with a new field of the given dish.
pub fn pour(next: Dish) { open(opening.poured(next)) }

pub fn take_up(take next: Sitting) { @sitting = next }

fn open(take next: Sitting) {
  take_up(next)
  @grip = :off
  timeline.start_over()
  Window.focus("dish")
  opening.clear_address()
}

// A stray click on the dish that's being searched doesn't leave the search.
pub fn choose(chosen: Dish) {
  if chosen != @sitting.dish or @sitting.round.is_over() { open(opening.of_dish(chosen)) }
}

// A finger often lands on the wrong spike, so a tap that could score or miss has to be confirmed.
pub fn touch(spike: Int) {
  proved require not @is_chalking
  claim old @sitting.ringed == spike or @sitting.round == old @sitting.round

  // A first tap only rings the spike, and does just the same whatever its count is.
  spec is_first = old @sitting.round.is_at_stake(spike) and old @sitting.ringed != spike
  claim if is_first and old timeline.age >= rise_time {
    @sitting.ringed == spike
      and @sitting.message == words.ringed
      and identical(@sitting.last_tap, old @sitting.last_tap)
  }

  claim if old timeline.age < rise_time { @sitting.ringed == old @sitting.ringed }

  // Any other tap is taken.
  claim tap(spike) called or is_first or old timeline.age < rise_time

  if timeline.is_rising { return }
  if @sitting.round.is_at_stake(spike) and @sitting.ringed != spike {
    @sitting.ringed = spike
    @sitting.message = words.ringed
  } else {
    tap(spike)
  }
}

pub fn tap(spike: Int) {
  // While chalk is on, nothing that the player does on the dish scores or misses.
  proved require not @is_chalking
  claim if @sitting.round.is_over() and not old @sitting.round.is_over() { finish called }

  // The player may leave at any moment, so the records never fall behind the search.
  spec played = tapped(old @sitting.round, spike)
  claim if played.score() != old @sitting.round.score() {
    scores.add(old @sitting.dish, Best.of(played)) called or @sitting.round == old @sitting.round
  }

  claim if played != old @sitting.round and not played.is_over() {
    Sitting.keep called or @sitting.round == old @sitting.round
  }

  // `touch` relies on this, for the taps that it takes without a ring.
  claim if played == old @sitting.round { @sitting.round == old @sitting.round }

  claim if old timeline.age < rise_time { @sitting.round == old @sitting.round }

  // A spike can't be tapped until it has reached the place where it's counted.
  if timeline.is_rising { return }
  if @sitting.round.is_over() {
    if @sitting.round.field.flaw_at(spike) is some(flaw) { timeline.follow_row(flaw) }
    return
  }

  if following.is_behind() { return following.look_soon() }
  @sitting.ringed = none
  verdict = @sitting.round.tap(spike)
  is_unfinished = not @sitting.round.is_over()
  if verdict is :found(_) { scores.add(@sitting.dish, Best.of(@sitting.round)) }
  if is_unfinished and verdict is :found(_) | :miss { @sitting.keep() }
  @sitting.last_tap = Tap { spike, age: timeline.age }
  @sitting.message = words.after_tap(@sitting.round, spike, verdict)
  if verdict is :found(_) | :miss {
    sound.play_count(@sitting.round.field.mesh.neighbor_count(spike))
  }

  if @sitting.round.is_over() { finish() }
}

pub fn toggle_chalk() {
  claim @sitting.round == old @sitting.round
  claim if @is_chalking and not old @is_chalking { @sitting.ringed is none }
  claim never uses sound.play_note
  claim never uses scores.add
  claim if not @sitting.round.is_over() { @is_chalking != old @is_chalking and not @is_broad }

  hold_chalk(if @is_chalking { :off } else { :fine })
}

pub fn toggle_broad() {
  claim @sitting.round == old @sitting.round
  claim if @is_chalking and not old @is_chalking { @sitting.ringed is none }
  claim never uses sound.play_note
  claim never uses scores.add
  claim if not @sitting.round.is_over() { @is_broad != old @is_broad and @is_chalking }

  hold_chalk(if @is_broad { :fine } else { :broad })
}

fn hold_chalk(next: Grip) {
  if @sitting.round.is_over() { return }
  @grip = next
  @sitting.ringed = none
  @sitting.message = match next {
    :off => words.chalk_off
    :fine => words.chalk_on
    :broad => words.broad_on
  }
}

// Whether a line can be started, or a cluster ticked.
pub fn can_chalk() -> Bool { @is_chalking and not timeline.is_rising }

pub fn change_chalk(change: Change) {
  // Chalk never scores, costs anything or plays a note.
  claim @sitting.round == old @sitting.round
  claim never uses sound.play_note
  claim never uses scores.add

  claim if old timeline.age < rise_time { identical(@sitting.slate, old @sitting.slate) }
  claim after Slate.apply(_, _, _) returned true { Sitting.keep called }

  if timeline.is_rising { return }
  if following.is_behind() { return following.look_soon() }
  if @sitting.slate.apply(@sitting.round, change) { @sitting.keep() }
}

// A tap while chalk is on.
pub fn tap_with_chalk(spike: Int) {
  claim @sitting.round == old @sitting.round
  claim never uses sound.play_note
  claim never uses scores.add
  claim if not old @is_broad { change_chalk(:mark(spike)) called }
  claim if old @is_broad
      and old timeline.age >= rise_time
      and old @sitting.round.is_at_stake(spike) {
    change_chalk(:tick_cluster(spike)) called
  }

  // The words tell her nothing but whether the chalk changed, so they can't count for her.
  claim @sitting.message == old @sitting.message
    or if @sitting.chalk() == old @sitting.chalk() {
      @sitting.message == "Nothing left to tick there."
    } else {
      @sitting.message == "Ticked the bare spikes there."
    }

  if not @is_broad { return change_chalk(:mark(spike)) }
  if not can_chalk() or not @sitting.round.is_at_stake(spike) { return }
  before = @sitting.chalk()
  change_chalk(:tick_cluster(spike))
  @sitting.message = if @sitting.chalk() == before { words.nothing_to_tick } else { words.ticked }
}

// Asking again draws the same hint again, at no more cost.
pub fn take_hint() {
  claim if @sitting.round != old @sitting.round { Sitting.keep called }
  claim if old timeline.age < rise_time { @sitting.round == old @sitting.round }

  if timeline.is_rising or @sitting.round.is_over() { return }
  if following.is_behind() { return following.look_soon() }
  if @sitting.round.hinted_flaw() is none {
    @sitting.round.take_hint()
    @sitting.keep()
  }

  timeline.start_hint()
  @sitting.message = words.hint
}

pub fn give_up() {
  claim if old timeline.age >= rise_time and not old @sitting.round.is_over() {
    finish called or following.is_behind returned true
  }

  claim if old timeline.age < rise_time { @sitting.round == old @sitting.round }

  if timeline.is_rising or @sitting.round.is_over() { return }
  if following.is_behind() { return following.look_soon() }
  @sitting.round.give_up()
  finish()

  // Its button has gone, and on a phone the dish may have been scrolled away to reach it.
  Window.focus("dish")
}

fn finish() {
  claim scores.add(old @sitting.dish, Best.of(old @sitting.round)) called
  claim kept.forget(old @sitting.dish, old @sitting.seed) called

  kept.forget(@sitting.dish, @sitting.seed)
  scores.add(@sitting.dish, Best.of(@sitting.round))
  @sitting.ringed = none
  @grip = :off
  timeline.start_ending()
  @sitting.message = words.outcome(@sitting.round)
  if @sitting.round.is_cleared() { sound.play_cleared() }
}
