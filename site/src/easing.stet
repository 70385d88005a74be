// How far `value` is from `start` to `end`, from 0 to 1.
pub fn progress(start: F64, end: F64, value: F64) -> F64 {
  ((value - start) / (end - start)).clamp(0.0, 1.0)
}

// The same, but it starts and stops gently.
pub fn smoothstep(start: F64, end: F64, value: F64) -> F64 {
  share = progress(start, end, value)
  share * share * (3.0 - 2.0 * share)
}

expect progress(2.0, 6.0, 3.0) == 0.25 and progress(2.0, 6.0, 9.0) == 1.0
expect smoothstep(2.0, 6.0, 4.0) == 0.5 and smoothstep(2.0, 6.0, 0.0) == 0.0
