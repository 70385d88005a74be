// The state of the game, and everything that can change it.
import router
import ./dish { Dish }
import ./growth { grow }
import ./round { Round, Verdict }

const seed_count = 1_000_000

// The spikes take this many seconds to rise.
pub const rise_time = 1.5

// A link can name a dish and a seed, so that two people can search the same field.
pub var dish = linked_dish() else Dish.first
pub var seed = router.query("seed")?.to_int() else Random.below(seed_count)
pub var round = Round(grow(@dish, @seed))

// The seconds since this field was poured, by which everything is animated.
pub var age = 0.0

pub data Tap { spike: Int, verdict: Verdict, age: F64 }

pub var last_tap: Tap? = none

fn linked_dish() -> Dish? { Dish.numbered(try (try router.query("dish")).to_int()) }

pub fn tick(seconds: F64) { @age += seconds }

// A spike can't be tapped until it has reached the place where it's counted.
pub fn tap(spike: Int) {
  if @age < rise_time or @round.is_over() { return }
  verdict = @round.tap(spike)
  @last_tap = Tap { spike, verdict, age: @age }
}
