// One search of one field: what has been found, what has been missed, and the score.
import json { Json }
import ./field { Field }

// The claims spell these numbers out, so that they can't drift from README.md unnoticed.
pub const flaw_points = 100
pub const hinted_flaw_points = 50
pub const most_misses = 3

// What a tap turned out to be. `found` and `found_before` hold the flaw's position in the field.
pub type Verdict = found(Int) | found_before(Int) | miss | missed_before | rim | too_late

pub data Progress { is_found: Bool = false, is_hinted: Bool = false }
pub Progress is Json

pub fn Progress.points(self) -> Int {
  if not @is_found { 0 } else if @is_hinted { hinted_flaw_points } else { flaw_points }
}

// `progress` has an entry for each of the field's flaws, and `misses` holds spikes.
pub type Round {
  pub readonly field: Field,
  pub readonly progress: List<Progress>,
  pub readonly misses: List<Int>,
  pub readonly has_given_up: Bool,
}
  claim @progress.size == @field.flaws.size
  claim @misses.size <= 3
  // Only a spike that really has six neighbors is ever held against the player.
  claim every spike in @misses {
    0 <= spike < @field.mesh.points.size and @field.mesh.neighbors[spike].size == 6
  }
  // No spike is missed twice, and a hint is always for the first flaw that's left.
  claim every i in 0..@misses.size { not @misses[..i].has(@misses[i]) }
  claim every i in 0..@progress.size {
    every j in 0..i { @progress[j].is_found or not @progress[i].is_hinted }
  }
  claim every method { is_later(self, old self) }

// Nothing takes back a find, a hint, a miss or a point, and a search that's over stays as it ended.
spec fn is_later(round: Round, earlier: Round) -> Bool {
  round.field == earlier.field
    and round.score() >= earlier.score()
    and round.misses.starts_with(earlier.misses)
    and (not earlier.is_over() or identical(round, earlier))
    and every i, flaw in earlier.progress {
      if flaw.is_found {
        round.progress[i] == flaw
      } else {
        round.progress[i].is_hinted or not flaw.is_hinted
      }
    }
}

pub fn Round.new(take field: Field) -> Round {
  claim result.field == field and result.misses.is_empty() and not result.has_given_up
  claim result.score() == 0
    and every flaw in result.progress { not flaw.is_found and not flaw.is_hinted }

  progress = List.filled(field.flaws.size, Progress {})
  Round { field, progress, misses: [], has_given_up: false }
}

// Takes up a search where it was left. It's none if play can't lead there, or would have ended.
pub fn Round.resume(take field: Field, progress: [Progress], misses: [Int]) -> Round? {
  claim (result is not none) == is_unfinished(field, progress, misses)
  claim if result is some(round) {
    round.field == field
      and round.progress == progress
      and round.misses == misses
      and not round.is_over()
  }

  if progress.size != field.flaws.size or misses.size >= most_misses { return none }
  first_left = try progress.find_where(flaw => not flaw.is_found)
  for i, flaw in progress {
    if i > first_left and flaw.is_hinted { return none }
  }

  for i, spike in misses {
    if field.mesh.neighbors.get(spike)?.size != 6 or misses[..i].has(spike) { return none }
  }

  Round { field, progress, misses, has_given_up: false }
}

pub spec fn is_unfinished(field: Field, progress: [Progress], misses: [Int]) -> Bool {
  progress.size == field.flaws.size
    and misses.size < 3
    and any flaw in progress { not flaw.is_found }
    and every i in 0..progress.size {
      every j in 0..i { progress[j].is_found or not progress[i].is_hinted }
    }
    and every i, spike in misses {
      0 <= spike < field.mesh.points.size
        and field.mesh.neighbors[spike].size == 6
        and not misses[..i].has(spike)
    }
}

pub fn Round.score(self) -> Int {
  claim result
    == 100 * @found_count() - 50 * @progress.count(flaw => flaw.is_found and flaw.is_hinted)

  @progress.sum(flaw => flaw.points())
}

pub fn Round.found_count(self) -> Size { @progress.count(flaw => flaw.is_found) }

pub fn Round.is_cleared(self) -> Bool { @progress.all(flaw => flaw.is_found) }

pub fn Round.is_over(self) -> Bool {
  // A search is never cut short while there's a flaw to find and a miss to spare.
  claim if @found_count() < @field.flaws.size and @misses.size < 3 { result == @has_given_up }

  claim if @found_count() == @field.flaws.size or @misses.size >= 3 { result }

  @is_cleared() or @misses.size == most_misses or @has_given_up
}

pub fn Round.tap(edit self, spike: Int) -> Verdict {
  require 0 <= spike < @field.mesh.points.size
  claim @field == old @field and @has_given_up == old @has_given_up

  // Either spike of a flaw finds it, and that scores unless the flaw was found before.
  claim every i, flaw in @field.flaws {
    if (spike == flaw.five or spike == flaw.seven) and not old @is_over() {
      spec before = old @progress[i]
      spec worth = if before.is_hinted { 50 } else { 100 }
      @progress[i].is_found
        and @progress[i].is_hinted == before.is_hinted
        and @misses == old @misses
        and @score() == old @score() + if before.is_found { 0 } else { worth }
    }
  }

  // It finds no other flaw, and loses none.
  claim every i, flaw in @field.flaws { flaw.has(spike) or @progress[i] == old @progress[i] }

  // Only a five or a seven inside the rim can score.
  claim if @score() != old @score() {
    not @field.mesh.is_rim(spike) and @field.mesh.neighbor_count(spike) is 5 | 7
  }

  // A six costs one miss, the first time that it's tapped.
  claim if @field.mesh.neighbor_count(spike) == 6 and not old @is_over() {
    @misses == old @misses + if (old @misses).has(spike) { [] } else { [spike] }
  }

  claim if @field.mesh.is_rim(spike) or old @is_over() { identical(self, old self) }

  // The player is told what really happened.
  claim (result == :too_late) == old @is_over()
  claim match result {
    :found(i) => @field.flaws[i].has(spike) and not old @progress[i].is_found
    :found_before(i) => @field.flaws[i].has(spike) and old @progress[i].is_found
    :miss => @misses == old @misses + [spike]
    :missed_before => (old @misses).has(spike)
    :rim => @field.mesh.is_rim(spike)
    :too_late => true
  }

  if @is_over() { return :too_late }
  if @field.mesh.is_rim(spike) { return :rim }
  if @field.flaw_at(spike) is some(flaw) {
    if @progress[flaw].is_found { return :found_before(flaw) }
    @progress[flaw].is_found = true
    return :found(flaw)
  }

  if @misses.has(spike) { return :missed_before }
  @misses.push(spike)
  :miss
}

// The spikes whose counts the player has been shown.
pub fn Round.numbered_spikes(self) -> List<Int> {
  claim every spike: Int {
    result.has(spike)
      == (@misses.has(spike) or any i, flaw in @field.flaws {
        flaw.has(spike) and (@progress[i].is_found or @is_over())
      })
  }

  var spikes = copy @misses
  for i, flaw in @field.flaws {
    if @progress[i].is_found or @is_over() { spikes.extend([flaw.five, flaw.seven]) }
  }

  spikes
}

// Whether a tap on a spike would find a flaw or cost a miss. This goes only by what the player can
// see, so the answer gives nothing away.
pub fn Round.is_at_stake(self, spike: Int) -> Bool {
  claim if 0 <= spike < @field.mesh.points.size { result == (tapped(self, spike) != self) }

  not @is_over() and not @field.mesh.is_rim(spike) and not @numbered_spikes().has(spike)
}

// The flaw that a hint is pointing to.
pub fn Round.hinted_flaw(self) -> Int? {
  claim if result is some(i) { @progress[i].is_hinted and not @progress[i].is_found }
  claim if result is none {
    every flaw in @progress { flaw.is_found or not flaw.is_hinted }
  }

  @progress.find_where(flaw => flaw.is_hinted and not flaw.is_found)
}

// There's one hint at a time, so asking twice doesn't spoil a second flaw.
pub fn Round.take_hint(edit self) {
  claim @score() == old @score() and @misses == old @misses and @field == old @field
  claim if not old @is_over() { @hinted_flaw() is not none }
  claim if old @is_over() or old @hinted_flaw() is not none { identical(self, old self) }

  // It lowers the worth of no flaw but the one that it points to, and doesn't end the search.
  claim every i, flaw in @progress { flaw == old @progress[i] or @hinted_flaw() == i }
  claim @is_over() == old @is_over()

  if @is_over() or @hinted_flaw() is not none { return }
  flaw = @progress.find_where(flaw => not flaw.is_found) else return
  @progress[flaw].is_hinted = true
}

pub fn Round.give_up(edit self) {
  claim @is_over() and @score() == old @score()
  claim @progress == old @progress and @misses == old @misses

  if not @is_over() { @has_given_up = true }
}

pub type Stars = Int where 0 <= it <= 3

// Finding every flaw earns three stars, less one for any misses and one for any hints.
pub fn Round.stars(self) -> Stars {
  claim result
    == if every flaw in @progress { flaw.is_found } {
      3 - Int(@misses.size > 0) - Int(any flaw in @progress { flaw.is_hinted })
    } else {
      0
    }

  if not @is_cleared() { return 0 }
  3 - (if @misses.is_empty() { 0 } else { 1 }) - (if @was_hinted() { 1 } else { 0 })
}

pub fn Round.was_hinted(self) -> Bool { @progress.any(flaw => flaw.is_hinted) }

// However the round has gone, a tap on one spike of a flaw leaves nothing for the other to earn.
pub proof fn a_flaw_scores_once(round: Round, flaw: Int, first: Int, second: Int) {
  require 0 <= flaw < round.field.flaws.size
  require round.field.flaws[flaw].has(first) and round.field.flaws[flaw].has(second)
  claim tapped(tapped(round, first), second).score() == tapped(round, first).score()
  claim tapped(round, first).score() == tapped(round, second).score()
}

// What a tap would make of a round, for claims to speak of.
pub fn tapped(round: Round, spike: Int) -> Round {
  var after = round
  _ = after.tap(spike)
  after
}
