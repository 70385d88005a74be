// How long the field has been open, and the animations that go by that. Times are in seconds.
import ./ending { Ending }

// How long the spikes take to rise.
pub const rise_time = 1.5

// A resumed search may already have a hint, which starts to be drawn once the spikes have risen.
data Times { age: F64 = 0.0, hinted_at: F64 = rise_time, ending: Ending? = none }

var times = Times {}

pub live age = @times.age
pub live hint_age = @times.age - @times.hinted_at
pub live ending = @times.ending

// `age` only grows with the frames, so this holds however long the field took to open.
pub live is_rising = @age < rise_time

// Views read this and not `ending`, which is touched in every frame.
pub live followed_flaw = @ending?.flaw

pub fn start_over() { @times = Times {} }

pub fn advance(seconds: F64, flaw_count: Int) {
  @times.age += seconds
  if edit @times.ending is some(ending) { ending.advance(@times.age, flaw_count) }
}

pub fn start_hint() { @times.hinted_at = @age }

pub fn start_ending() { @times.ending = Ending(@age) }

pub fn follow_row(flaw: Int) {
  if edit @times.ending is some(ending) { ending.pick(flaw, @times.age) }
}
