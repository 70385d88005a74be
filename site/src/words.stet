// What the page says.
import ./dish { Dish }
import ./round { Round, Verdict, hinted_flaw_points, most_misses }

pub table introduction(dish: Dish) -> Str {
  :first  => "Nearly every spike has six neighbors. Move the light, and tap one that has five or seven."
  :pair   => "Look along the rows. Where two of them close in on each other, a third has just ended."
  :wide   => "A wider dish, where the rows have room to bend gently. A five always stands beside a seven."
  :shiver => "The spikes have jitter now. A crooked six is still a six, so count before you tap."
  :seam   => "Two patches grew with different alignments. A line of flaws stitches them together."
  :island => "The patch in the middle is turned against the rest. Search all along its shore."
  :tremor => "Heavy jitter, and the lamp is burning low. Trust the long rows over the small gaps."
  :night  => "Three patches, two seams and one stray flaw, by the last of the light."
}

pub const damaged_link =
  "That link is damaged, so this is a new field, and not the one that was sent."

pub const resumed = "You're back where you left off."

pub const afresh = "That search is over or no longer kept, so this field starts afresh."

pub const hint = "The gold row is an extra one, and it goes on past the arrow. Follow it, and count before you tap. That flaw is now worth {hinted_flaw_points} points."

pub const ringed = "Tap the ringed spike again to choose it."

pub const chalk_on =
  "Chalk is on. Tap a spike to mark it, or drag between two to draw or rub out a line."

pub const broad_on = "Broad is on. Tap a spike to tick it and the six nearest to it."

pub const chalk_off = "Chalk is off, so you can choose a spike again."

// It gives no number, since that would differ beside a five or a seven.
pub const ticked = "Ticked the bare spikes there."

pub const nothing_to_tick = "Nothing left to tick there."

pub fn after_tap(round: Round, spike: Int, verdict: Verdict) -> Text {
  match verdict {
    :found(flaw) => "{pair_at(round, spike)} That's {round.progress[flaw].points()} points."
    :found_before(_) => "You've found that flaw already. Its five and its seven score only once."
    :miss => {
      spare = (most_misses - round.misses.size).with_noun("more miss ends", "more misses end")
      "That one has six neighbors. {spare} the search."
    }
    :missed_before => "It still has six neighbors, but a spike only costs one miss."
    :rim => "The small spikes at the rim are never flaws, and tapping them is free."
    :too_late => "This search is over."
  }
}

fn pair_at(round: Round, spike: Int) -> Str {
  if round.field.mesh.neighbor_count(spike) == 5 {
    "Five neighbors, and there's its seven!"
  } else {
    "Seven neighbors, and there's its five!"
  }
}

pub fn outcome(round: Round) -> Text {
  total = round.field.flaws.size
  if round.is_cleared() {
    found = if total == 1 { "the flaw" } else { "all {total} flaws" }
    stars = round.stars().with_noun("star", "stars")
    why = reason_for_stars(not round.misses.is_empty(), round.was_hinted())
    return "You found {found}! That's {stars}, {why}."
  }

  reason = if round.has_given_up { "Here's what was hiding." } else { "That was the last miss." }
  left = total - round.found_count()
  marked = if left == 1 { "ring marks the flaw" } else { "rings mark the {left} flaws" }
  "{reason} The broken {marked} that got away."
}

table reason_for_stars(has_missed: Bool, was_hinted: Bool) -> Str {
  false | false => "for a perfect search"
  true  | false => "with one lost for missing"
  false | true  => "with one lost for taking a hint"
  true  | true  => "with one lost for missing and one for taking a hint"
}
