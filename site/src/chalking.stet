// How she's holding the chalk, and what a tap does with it. The chalk on a field is part of the
// search, so game.stet changes that.
import ./game
import ./scores
import ./sound
import ./timeline
import ./words

// Broad is a way of holding the chalk, so it can't be on while chalk is off.
pub type Grip = off | fine | broad

pub var grip = Grip.off

// While this is on, the board turns taps and drags into chalk.
pub live is_on = @grip != :off
pub live is_broad = @grip == :broad

pub fn put_down() { @grip = :off }

pub fn can_start_line() -> Bool { @is_on and not timeline.is_rising }

pub type Switch = chalk | broad

pub fn toggle(switch: Switch) {
  claim game.sitting.round == old game.sitting.round
  claim if @is_on and not old @is_on { game.sitting.ringed is none }
  claim never uses sound.play_note
  claim never uses scores.add
  claim if not game.sitting.round.is_over() {
    match switch {
      :chalk => @is_on != old @is_on and not @is_broad
      :broad => @is_broad != old @is_broad and @is_on
    }
  }

  if game.sitting.round.is_over() { return }
  @grip = match switch {
    :chalk => if @is_on { :off } else { :fine }
    :broad => if @is_broad { :fine } else { :broad }
  }

  game.drop_ring()
  game.say(match @grip {
    :off => words.chalk_off
    :fine => words.chalk_on
    :broad => words.broad_on
  })
}

// A tap while chalk is on.
pub fn tap(spike: Int) {
  claim game.sitting.round == old game.sitting.round
  claim never uses sound.play_note
  claim never uses scores.add
  claim if not old @is_broad { game.change_chalk(:mark(spike)) called }
  claim if old @is_broad and old game.sitting.round.is_at_stake(spike) {
    game.change_chalk(:tick_cluster(spike)) called
  }

  // The words tell her nothing but whether the chalk changed, so they can't count for her.
  claim game.sitting.message == old game.sitting.message
    or if game.sitting.chalk() == old game.sitting.chalk() {
      game.sitting.message == "Nothing left to tick there."
    } else {
      game.sitting.message == "Ticked the bare spikes there."
    }

  if not @is_broad { return game.change_chalk(:mark(spike)) }

  // On the rim or a number, it mustn't even say that there's nothing left to tick.
  if game.sitting.round.is_at_stake(spike) { game.change_chalk(:tick_cluster(spike)) }
}
