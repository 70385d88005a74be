// One search of one field: what has been found, what has been missed, and the score.
import ./field { Field }

pub const flaw_points = 100
pub const hinted_flaw_points = 50
pub const most_misses = 3

// What a tap turned out to be. `found` and `found_before` hold the flaw's position in the field.
pub type Verdict = found(Int) | found_before(Int) | miss | missed_before | rim | too_late

pub data Progress { is_found: Bool = false, is_hinted: Bool = false }

pub fn Progress.points(self) -> Int {
  if not @is_found { 0 } else if @is_hinted { hinted_flaw_points } else { flaw_points }
}

// `progress` has an entry for each of the field's flaws, and `misses` holds spikes.
pub type Round {
  pub readonly field: Field,
  pub readonly progress: List<Progress>,
  pub readonly misses: List<Int>,
  pub readonly has_given_up: Bool,
}
  claim @progress.size == @field.flaws.size
  claim @misses.size <= most_misses
  // Only a spike that really has six neighbors is ever held against the player.
  claim every spike in @misses {
    0 <= spike < @field.mesh.points.size and @field.mesh.rings[spike].size == 6
  }

pub fn Round.new(take field: Field) -> Round {
  claim result.score() == 0 and result.misses.is_empty()

  progress = List.filled(field.flaws.size, Progress {})
  Round { field, progress, misses: [], has_given_up: false }
}

pub fn Round.score(self) -> Int {
  claim 0 <= result <= flaw_points * @found_count()

  @progress.sum(flaw => flaw.points())
}

pub fn Round.found_count(self) -> Size { @progress.count(flaw => flaw.is_found) }

pub fn Round.is_cleared(self) -> Bool { @progress.all(flaw => flaw.is_found) }

pub fn Round.is_over(self) -> Bool {
  // A search is never cut short while there's a flaw to find and a miss to spare.
  claim if @found_count() < @field.flaws.size and @misses.size < most_misses {
    result == @has_given_up
  }

  claim if @found_count() == @field.flaws.size or @misses.size >= most_misses { result }

  @is_cleared() or @misses.size == most_misses or @has_given_up
}

pub fn Round.tap(edit self, spike: Int) -> Verdict {
  require 0 <= spike < @field.mesh.points.size
  claim @field == old @field

  // Either spike of a flaw finds it, and that scores unless the flaw was found before.
  claim every i, flaw in @field.flaws {
    if (spike == flaw.five or spike == flaw.seven) and not old @is_over() {
      spec before = old @progress[i]
      spec worth = if before.is_hinted { hinted_flaw_points } else { flaw_points }
      @progress[i].is_found
        and @misses == old @misses
        and @score() == old @score() + if before.is_found { 0 } else { worth }
    }
  }

  // It finds no other flaw, and loses none.
  claim every i, flaw in @field.flaws { flaw.has(spike) or @progress[i] == old @progress[i] }

  // Only a five or a seven inside the rim can score.
  claim if @score() != old @score() {
    not @field.mesh.is_rim(spike) and @field.mesh.neighbor_count(spike) is 5 | 7
  }

  // A six costs one miss, the first time that it's tapped.
  claim if @field.mesh.neighbor_count(spike) == 6 and not old @is_over() {
    @misses == old @misses + if (old @misses).has(spike) { [] } else { [spike] }
  }

  claim if @field.mesh.is_rim(spike) or old @is_over() { identical(self, old self) }

  if @is_over() { return :too_late }
  if @field.mesh.is_rim(spike) { return :rim }
  if @field.flaw_at(spike) is some(flaw) {
    if @progress[flaw].is_found { return :found_before(flaw) }
    @progress[flaw].is_found = true
    return :found(flaw)
  }

  if @misses.has(spike) { return :missed_before }
  @misses.push(spike)
  :miss
}

// The flaw that a hint is pointing to.
pub fn Round.hinted_flaw(self) -> Int? {
  @progress.find_where(flaw => flaw.is_hinted and not flaw.is_found)
}

// There's one hint at a time, so asking twice doesn't spoil a second flaw.
pub fn Round.take_hint(edit self) {
  claim @score() == old @score() and @misses == old @misses and @field == old @field
  claim if not old @is_over() { @hinted_flaw() is not none }
  claim if old @is_over() or old @hinted_flaw() is not none { identical(self, old self) }

  if @is_over() or @hinted_flaw() is not none { return }
  flaw = @progress.find_where(flaw => not flaw.is_found) else return
  @progress[flaw].is_hinted = true
}

pub fn Round.give_up(edit self) {
  claim @is_over() and @score() == old @score()

  if not @is_over() { @has_given_up = true }
}

pub type Stars = Int where 0 <= it <= 3

// Finding every flaw earns three stars, less one for any misses and one for any hints.
pub fn Round.stars(self) -> Stars {
  claim (result > 0) == @is_cleared()

  if not @is_cleared() { return 0 }
  3 - (if @misses.is_empty() { 0 } else { 1 }) - (if @was_hinted() { 1 } else { 0 })
}

pub fn Round.was_hinted(self) -> Bool { @progress.any(flaw => flaw.is_hinted) }

// However the round has gone, a tap on one spike of a flaw leaves nothing for the other to earn.
pub proof fn a_flaw_scores_once(round: Round, flaw: Int, first: Int, second: Int) {
  require 0 <= flaw < round.field.flaws.size
  require round.field.flaws[flaw].has(first) and round.field.flaws[flaw].has(second)
  claim tapped(tapped(round, first), second).score() == tapped(round, first).score()
  claim tapped(round, first).score() == tapped(round, second).score()
}

fn tapped(round: Round, spike: Int) -> Round {
  var after = round
  _ = after.tap(spike)
  after
}
