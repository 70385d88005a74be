// All that a page holds about a search, from when it opens the field or catches up with it.
import ./chalk { Chalk, Slate }
import ./dish { Dish }
import ./kept
import ./round { Round }
import ./search { Saved, Search }

pub data Tap { spike: Int, age: F64 }

pub data Sitting {
  dish: Dish,
  seed: Int,
  round: Round,
  slate: Slate,
  message: Text,
  last_tap: Tap? = none,
  // The spike that a finger has tapped once, and that its next tap there will take.
  ringed: Int? = none,
  // What storage had for this field when the sitting began, or last saved its search.
  last_kept: Saved? = none,
}

pub fn Sitting.new(search: Search, message: Str) -> Sitting {
  (dish, seed, round) = (search.dish, search.seed, search.round)
  var sitting = Sitting { dish, seed, round, slate: Slate(search.chalk), message }
  sitting.note_kept()
  sitting
}

pub fn Sitting.chalk(self) -> Chalk { @slate.shown(@round) }

// Saves the search.
pub fn Sitting.keep(edit self) {
  kept.keep(Search { dish: @dish, seed: @seed, round: @round, chalk: @chalk() })
  @note_kept()
}

// This asks storage, so that a save which the browser refused isn't later mistaken for another
// page's change.
fn Sitting.note_kept(edit self) { @last_kept = kept.read(@dish, @seed) }
