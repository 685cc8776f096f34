// The mean and spread of some errors, in thousandths. These floats decide whether there's a change,
// and are never reported.

pub type Moments {
  pub readonly count: Size = 0,
  pub readonly mean: F64 = 0.0,
  // A plain sum of squares would lose the spread of errors that are large and alike.
  squared_deviations: F64 = 0.0,
  pub readonly lowest: F64 = 0.0,
  pub readonly highest: F64 = 0.0,
}

pub fn Moments.empty() -> Moments { Moments {} }

pub fn Moments.single(error: F64) -> Moments {
  Moments { count: 1, mean: error, lowest: error, highest: error }
}

pub fn Moments.plus(self, other: Moments) -> Moments {
  if other.count == 0 { return self }
  if @count == 0 { return other }

  count = @count + other.count
  share = F64(other.count) / F64(count)
  gap = other.mean - @mean
  between = gap * gap * F64(@count) * share
  Moments {
    count,
    mean: @mean + gap * share,
    squared_deviations: @squared_deviations + other.squared_deviations + between,
    lowest: min(@lowest, other.lowest),
    highest: max(@highest, other.highest),
  }
}

pub fn Moments.variance(self) -> F64 { @squared_deviations / F64(@count) }

pub fn Moments.range(self) -> F64 { @highest - @lowest }
