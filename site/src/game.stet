// The state of the game, and everything that can change it.
import router
import storage
import ./chalk { Chalk, Change, Slate }
import ./dish { Dish }
import ./kept
import ./links { Link }
import ./records { Best }
import ./round { Round, tapped }
import ./scores
import ./search { Search }
import ./sound
import ./timeline { rise_time }
import ./words

const seed_count = 1_000_000

// A search to put in the dish, and what to say about it.
data Opening { search: Search, message: Text }

var first = open_address()

pub var dish = @first.search.dish
pub var seed = @first.search.seed
pub var round = @first.search.round

pub data Tap { spike: Int, age: F64 }

pub var last_tap: Tap? = none

// The spike that a finger has tapped once, and that its next tap there will take.
pub var ringed: Int? = none

// Broad is a way of holding the chalk, so it can't be on while chalk is off.
pub type Grip = off | fine | broad

pub var grip = Grip.off

// While this is on, the board turns taps and drags into chalk.
pub live is_chalking = @grip != :off
pub live is_broad = @grip == :broad

var slate = Slate(@first.search.chalk)
pub live chalk = @slate.shown(@round)

pub var message = @first.message

// Opening a field may have dropped an impossible search.
task list_kept {
  restart on @dish, @seed

  kept.look_again()
}

// What was kept for this field when the page last took up its search or saved it. A save that the
// browser refuses changes neither this nor storage, so it isn't mistaken for another page's change.
var last_kept = kept.read(@dish, @seed)

// Another page has changed the search, and this one has yet to catch up.
var is_behind = false

live other_pages = storage.watch(kept.prefix, on.outside_change: look_again())

// A page can miss other pages' saves while she's away from it.
task look_on_return {
  loop {
    await Window.wait_for(["visibilitychange", "focus"])
    look_again()
  }
}

fn look_again() {
  kept.look_again()
  if not @round.is_over() { _ = confirm_newest() }
}

// Every move asks this too, in case the page has heard nothing. If the answer is no, the move was
// aimed at a state that has gone, and is dropped.
fn confirm_newest() -> Bool {
  claim result == any kept.read(dish, seed) returned newest {
    dish == old @dish and seed == old @seed and newest == old @last_kept
  }

  @is_behind = kept.read(@dish, @seed) != @last_kept
  not @is_behind
}

task follow_other_pages {
  run while @is_behind

  catch_up()
}

// The field is the same, so its spikes don't rise again. Chalk stays on, or else a tap that she
// means as a note would be a guess.
fn catch_up() {
  claim never uses kept.keep
  claim never uses scores.add
  claim never uses sound.play_note
  claim @ringed is none and @grip == old @grip

  if kept.read(@dish, @seed) is some(saved) and kept.resume(saved, @round.field) is some(search) {
    take_up(Opening { search, message: words.resumed })
  } else {
    search = Search { dish: @dish, seed: @seed, round: Round(@round.field), chalk: Chalk {} }
    take_up(Opening { search, message: words.afresh })
  }

  kept.look_again()
}

fn open_address() -> Opening {
  link = Link.read(router.query("dish"), router.query("seed"))
  if link.is_damaged {
    wanted = link.dish else kept.latest(none, none)?.dish else scores.records.value.next_dish()
    return Opening { ..fresh(wanted, none), message: words.damaged_link }
  }

  resumed(link.dish, link.seed) else fresh(link.dish else scores.records.value.next_dish(), link.seed)
}

fn resumed(dish: Dish?, seed: Int?) -> Opening? {
  Opening { search: try kept.latest(dish, seed), message: words.resumed }
}

fn fresh(dish: Dish, seed: Int?) -> Opening {
  Opening {
    search: Search.fresh(dish, seed else draw_seed(dish)),
    message: words.introduction(dish),
  }
}

// A field that has a kept search isn't new, and playing it afresh would replace that search.
fn draw_seed(dish: Dish) -> Int {
  claim kept.has(dish, result) returned false

  var drawn = Random.below(seed_count)
  while kept.has(dish, drawn) { drawn += 1 }
  drawn
}

// Starts over, with a new field of the given dish.
pub fn pour(next: Dish) { open(fresh(next, none)) }

fn take_up(opening: Opening) {
  @dish = opening.search.dish
  @seed = opening.search.seed
  @round = opening.search.round
  @slate = Slate(opening.search.chalk)
  @last_kept = kept.read(@dish, @seed)
  @is_behind = false
  @last_tap = none
  @ringed = none
  @message = opening.message
}

fn open(opening: Opening) {
  take_up(opening)
  timeline.start_over()
  @grip = :off
  Window.focus("dish")

  // Otherwise a reload would go back to the link's field.
  if router.query("dish") is not none or router.query("seed") is not none { router.replace("?") }
}

// A stray click on the dish that's being searched doesn't leave the search.
pub fn choose(chosen: Dish) {
  if chosen != @dish or @round.is_over() { open(resumed(chosen, none) else fresh(chosen, none)) }
}

// A finger often lands on the wrong spike, so a tap that could score or miss has to be confirmed.
pub fn touch(spike: Int) {
  proved require not @is_chalking
  claim old @ringed == spike or @round == old @round

  // A first tap only rings the spike, and does just the same whatever its count is.
  spec is_first = old @round.is_at_stake(spike) and old @ringed != spike
  claim if is_first and old timeline.age >= rise_time {
    @ringed == spike and @message == words.ringed and identical(@last_tap, old @last_tap)
  }

  claim if old timeline.age < rise_time { @ringed == old @ringed }

  // Any other tap is taken.
  claim tap(spike) called or is_first or old timeline.age < rise_time

  if timeline.is_rising { return }
  if @round.is_at_stake(spike) and @ringed != spike {
    @ringed = spike
    @message = words.ringed
  } else {
    tap(spike)
  }
}

pub fn tap(spike: Int) {
  // While chalk is on, nothing that the player does on the dish scores or misses.
  proved require not @is_chalking
  claim if @round.is_over() and not old @round.is_over() { finish called }

  // The player may leave at any moment, so the records never fall behind the search.
  spec played = tapped(old @round, spike)
  claim if played.score() != old @round.score() {
    scores.add(old @dish, Best.of(played)) called or @round == old @round
  }

  claim if played != old @round and not played.is_over() { keep called or @round == old @round }

  // `touch` relies on this, for the taps that it takes without a ring.
  claim if played == old @round { @round == old @round }

  claim if old timeline.age < rise_time { @round == old @round }

  // A spike can't be tapped until it has reached the place where it's counted.
  if timeline.is_rising { return }
  if @round.is_over() {
    if @round.field.flaw_at(spike) is some(flaw) { timeline.follow_row(flaw) }
    return
  }

  if not confirm_newest() { return }
  @ringed = none
  verdict = @round.tap(spike)
  is_unfinished = not @round.is_over()
  if verdict is :found(_) { scores.add(@dish, Best.of(@round)) }
  if is_unfinished and verdict is :found(_) | :miss { keep() }
  @last_tap = Tap { spike, age: timeline.age }
  @message = words.after_tap(@round, spike, verdict)
  if verdict is :found(_) | :miss { sound.play_count(@round.field.mesh.neighbor_count(spike)) }
  if @round.is_over() { finish() }
}

pub fn toggle_chalk() {
  claim @round == old @round
  claim if @is_chalking and not old @is_chalking { @ringed is none }
  claim never uses sound.play_note
  claim never uses scores.add
  claim if not @round.is_over() { @is_chalking != old @is_chalking and not @is_broad }

  hold_chalk(if @is_chalking { :off } else { :fine })
}

pub fn toggle_broad() {
  claim @round == old @round
  claim if @is_chalking and not old @is_chalking { @ringed is none }
  claim never uses sound.play_note
  claim never uses scores.add
  claim if not @round.is_over() { @is_broad != old @is_broad and @is_chalking }

  hold_chalk(if @is_broad { :fine } else { :broad })
}

fn hold_chalk(next: Grip) {
  if @round.is_over() { return }
  @grip = next
  @ringed = none
  @message = match next {
    :off => words.chalk_off
    :fine => words.chalk_on
    :broad => words.broad_on
  }
}

// Whether a line can be started, or a cluster ticked.
pub fn can_chalk() -> Bool { @is_chalking and not timeline.is_rising }

pub fn change_chalk(change: Change) {
  // Chalk never scores, costs anything or plays a note.
  claim @round == old @round
  claim never uses sound.play_note
  claim never uses scores.add

  claim if old timeline.age < rise_time { identical(@slate, old @slate) }
  claim after Slate.apply(_, _, _) returned true { keep called }

  if timeline.is_rising or not confirm_newest() { return }
  if @slate.apply(@round, change) { keep() }
}

// A tap while chalk is on.
pub fn tap_with_chalk(spike: Int) {
  claim @round == old @round
  claim never uses sound.play_note
  claim never uses scores.add
  claim if not old @is_broad { change_chalk(:mark(spike)) called }
  claim if old @is_broad and old timeline.age >= rise_time and old @round.is_at_stake(spike) {
    change_chalk(:tick_cluster(spike)) called
  }

  // The words tell her nothing but whether the chalk changed, so they can't count for her.
  claim @message == old @message
    or if @slate.shown(@round) == old @slate.shown(@round) {
      @message == "Nothing left to tick there."
    } else {
      @message == "Ticked the bare spikes there."
    }

  if not @is_broad { return change_chalk(:mark(spike)) }
  if not can_chalk() or not @round.is_at_stake(spike) { return }
  before = @chalk
  change_chalk(:tick_cluster(spike))
  @message = if @chalk == before { words.nothing_to_tick } else { words.ticked }
}

// Asking again draws the same hint again, at no more cost.
pub fn take_hint() {
  claim if @round != old @round { keep called }
  claim if old timeline.age < rise_time { @round == old @round }

  if timeline.is_rising or @round.is_over() or not confirm_newest() { return }
  if @round.hinted_flaw() is none {
    @round.take_hint()
    keep()
  }

  timeline.start_hint()
  @message = words.hint
}

pub fn give_up() {
  claim if old timeline.age >= rise_time and not old @round.is_over() {
    finish called or confirm_newest returned false
  }

  claim if old timeline.age < rise_time { @round == old @round }

  if timeline.is_rising or @round.is_over() or not confirm_newest() { return }
  @round.give_up()
  finish()

  // Its button has gone, and on a phone the dish may have been scrolled away to reach it.
  Window.focus("dish")
}

fn finish() {
  claim scores.add(old @dish, Best.of(old @round)) called
  claim kept.forget(old @dish, old @seed) called

  kept.forget(@dish, @seed)
  scores.add(@dish, Best.of(@round))
  @ringed = none
  @grip = :off
  timeline.start_ending()
  @message = words.outcome(@round)
  if @round.is_cleared() { sound.play_cleared() }
}

fn keep() {
  kept.keep(Search { dish: @dish, seed: @seed, round: @round, chalk: @chalk })
  @last_kept = kept.read(@dish, @seed)
}
