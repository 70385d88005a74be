// The dishes, from the easiest to the hardest.

// How a dish is split into patches with different alignments. A border between patches is itself a
// line of flaws.
pub table Patches | border_flaws: Int {
  one             | 0
  seam            | 3
  island          | 6
  band            | 6
}

// Lengths are in spacings. `jitter` is how far a spike may stray, and `glow` is the lamp's reach.
pub table Dish | title: Str | radius: F64 | patches: Patches | strays: Int | jitter: F64
    | glow: F64 {
  first  | "First Drop"  | 5.0 | :one    | 1 | 0.0  | 6.0
  pair   | "Still Water" | 5.9 | :one    | 2 | 0.0  | 5.5
  wide   | "Deep Field"  | 7.0 | :one    | 4 | 0.02 | 5.0
  shiver | "Shiver"      | 6.6 | :one    | 3 | 0.09 | 4.6
  seam   | "The Seam"    | 7.4 | :seam   | 1 | 0.05 | 4.6
  island | "The Island"  | 7.4 | :island | 0 | 0.07 | 4.2
  tremor | "Tremor"      | 7.8 | :one    | 5 | 0.12 | 3.8
  night  | "Night Tide"  | 8.4 | :band   | 1 | 0.1  | 3.4
}

// The band round the edge whose spikes are never targets.
const rim_width = 1.25

pub fn Dish.inner_radius(self) -> F64 { @radius - rim_width }

pub fn Dish.flaw_count(self) -> Int {
  // A dish with no flaw would be over before it began.
  claim result >= 1

  @patches.border_flaws + @strays
}

// Dishes are numbered from 1.
pub fn Dish.number(self) -> Int { Int(self) + 1 }

pub fn Dish.numbered(number: Int) -> Dish? { Dish.all.first_where(dish => dish.number() == number) }
