// Arithmetic on numbers that are only known to within some slack.

pub data Estimate { middle: Int, slack: Int }

pub spec fn covers(estimate: Estimate, value: Int) -> Bool {
  (value - estimate.middle).abs() <= estimate.slack
}

pub fn Estimate.is_surely_positive(self) -> Bool { @middle > @slack }

pub fn Estimate.minus(self, other: Estimate) -> Estimate {
  Estimate { middle: @middle - other.middle, slack: @slack + other.slack }
}

pub fn Estimate.times(self, other: Estimate) -> Estimate {
  Estimate {
    middle: @middle * other.middle,
    slack: @middle.abs() * other.slack + other.middle.abs() * @slack + @slack * other.slack,
  }
}

pub proof fn product_is_covered(a: Estimate, x: Int, b: Estimate, y: Int) {
  require covers(a, x), covers(b, y)
  claim covers(a.times(b), x * y)
}
