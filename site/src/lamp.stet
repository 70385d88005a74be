// The moving light. It goes where the player leads it, and otherwise it wanders.
import ./vector { Vector }

pub data Lamp {
  place: Vector = Vector { x: -1.2, y: -1.0 },
  goal: Vector? = none,
  wandered: F64 = 0.0,
}

// Moves it on by `seconds`. It wanders no further than `range` from the middle.
pub fn Lamp.advance(edit self, seconds: F64, range: F64) {
  if @goal is some(goal) {
    @glide(goal, 14.0 * seconds)
  } else {
    @wandered += seconds
    @glide(wandering_place(@wandered) * range, 1.2 * seconds)
  }
}

fn Lamp.glide(edit self, goal: Vector, haste: F64) {
  @place += (goal - @place) * (1.0 - (-haste).exp())
}

// Two circles that turn at unrelated rates take it over the whole dish in time.
fn wandering_place(seconds: F64) -> Vector {
  Vector.at_angle(4.0 + seconds * 0.37) * 0.45 + Vector.at_angle(-seconds * 0.23) * 0.28
}

test "the lamp reaches its goal within a second, at any frame rate" {
  (frames, goal) = (each(4, 60, 240), Vector { x: 3.0, y: 2.0 })
  var lamp = Lamp { goal }
  for _ in 0..frames { lamp.advance(1.0 / F64(frames), 5.0) }
  expect lamp.place.distance(goal) < 0.01
}

test "left alone, the lamp keeps moving and stays in range" {
  var lamp = Lamp {}
  for _ in 0..300 {
    before = lamp.place
    lamp.advance(1.0, 5.0)
    expect lamp.place.length() < 5.0 and lamp.place.distance(before) > 0.1
  }
}
