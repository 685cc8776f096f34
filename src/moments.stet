// The mean and spread of some errors, in thousandths. These floats decide whether there's a change,
// and are never reported.

pub type Moments {
  pub readonly count: Size = 0,
  pub readonly mean: F64 = 0.0,
  // A plain sum of squares would lose the spread of errors that are large and alike.
  squared_deviations: F64 = 0.0,
  pub readonly lowest: F64 = 0.0,
  pub readonly highest: F64 = 0.0,
  first: F64 = 0.0,
  last: F64 = 0.0,
  squared_jumps: F64 = 0.0,  // A jump is the difference between one error and the next.
}

pub fn Moments.empty() -> Moments { Moments {} }

pub fn Moments.single(error: F64) -> Moments {
  Moments { count: 1, mean: error, lowest: error, highest: error, first: error, last: error }
}

// The errors in `other` are taken to come just after these.
pub fn Moments.plus(self, other: Moments) -> Moments {
  if other.count == 0 { return self }
  if @count == 0 { return other }

  count = @count + other.count
  share = F64(other.count) / F64(count)
  gap = other.mean - @mean
  between = gap * gap * F64(@count) * share
  jump = other.first - @last
  Moments {
    count,
    mean: @mean + gap * share,
    squared_deviations: @squared_deviations + other.squared_deviations + between,
    lowest: min(@lowest, other.lowest),
    highest: max(@highest, other.highest),
    first: @first,
    last: other.last,
    squared_jumps: @squared_jumps + other.squared_jumps + jump * jump,
  }
}

pub fn Moments.variance(self) -> F64 { @squared_deviations / F64(@count) }

// Estimates the variance from the jumps alone (von Neumann, 1941). It's about the same as
// `variance` for independent errors, but a run at another level hardly adds to it.
pub fn Moments.noise(self) -> F64 { @squared_jumps / (2.0 * F64(@count)) }

pub fn Moments.range(self) -> F64 { @highest - @lowest }
