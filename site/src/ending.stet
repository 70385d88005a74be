// The timing of the reveal. The lines spread over the dish, and then each flaw's extra row is
// followed in turn, until the player picks one. Times are the field's age, in seconds.
import ./easing { progress, smoothstep }

// The pause lets the last tap finish counting.
const pause = 0.6
const spreading_time = 1.4
const tracing_time = 2.0
const time_per_row = 4.5

pub data Ending { started: F64, row_started: F64, flaw: Int = 0, is_touring: Bool = true }

pub fn Ending.new(age: F64) -> Ending {
  Ending { started: age + pause, row_started: age + pause + spreading_time }
}

// These go from 0 to 1.
pub fn Ending.spread(self, age: F64) -> F64 { progress(0.0, spreading_time, age - @started) }
pub fn Ending.traced(self, age: F64) -> F64 { smoothstep(0.0, tracing_time, age - @row_started) }

pub fn Ending.advance(edit self, age: F64, flaw_count: Int) {
  if not @is_touring or flaw_count < 2 or age - @row_started < time_per_row { return }
  @flaw = (@flaw + 1) % flaw_count
  @row_started = age
}

pub fn Ending.pick(edit self, flaw: Int, age: F64) {
  @flaw = flaw
  @row_started = max(age, @started + spreading_time)
  @is_touring = false
}
