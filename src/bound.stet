// Tells a gap between errors from what noise could give by chance.

must only panic explicitly

import ./cut { Cut }
import ./moments { Moments }

// About how likely noise alone may be to look like a change. A lower value needs more evidence.
pub type Significance = F64 where 0.0 < it < 1.0

// This is the bound of ADWIN (Bifet and Gavaldà, 2007). The paper's values lie between 0 and 1, so
// here its second term is scaled by the errors' range, as far as that could have opened the gap.
pub fn is_clear(cut: Cut, significance: Significance) -> Bool {
  whole = cut.older.plus(cut.newer)

  // The older side never grows, so with the whole range, one wild error would hide a change for
  // good. But only its own errors, in the gap's direction, can have pulled it away. For errors that
  // lie evenly about their mean, twice that reach is the range.
  reach = if cut.direction() is :rise {
    whole.mean - cut.older.lowest
  } else {
    cut.older.highest - whole.mean
  }

  pull =
    min(2.0 * reach, whole.range()) / F64(cut.older.count) + whole.range() / F64(cut.newer.count)

  bound = spread_allowance(cut, significance) + 2.0 / 3.0 * evidence(whole, significance) * pull
  cut.gap() > bound and cut.direction() is not :level
}

// Says that the gap would be clear, but for the bound's second term.
pub fn is_hidden_by_range(cut: Cut, significance: Significance) -> Bool {
  is_beyond_spread(cut, significance) and not is_clear(cut, significance)
}

// Says that the gap is above the bound's first term.
pub fn is_beyond_spread(cut: Cut, significance: Significance) -> Bool {
  cut.gap() > spread_allowance(cut, significance)
}

// Returns the bound's first term, which comes from the errors' variance.
fn spread_allowance(cut: Cut, significance: Significance) -> F64 {
  (chance_strength(cut.older.plus(cut.newer), significance) / cut.effective_count()).sqrt()
}

// Returns the strength that the errors' variance could give a cut through them by chance.
pub fn chance_strength(errors: Moments, significance: Significance) -> F64 {
  2.0 * errors.variance() * evidence(errors, significance)
}

fn evidence(errors: Moments, significance: Significance) -> F64 {
  (2.0 * F64(errors.count).ln()).ln() - significance.ln()
}

// Says that the spread of the errors at `level` can't account for the bucket's mean. Its own spread
// is left out, since the very errors that stray would widen it.
pub fn strays_from(bucket: Moments, level: Moments, significance: Significance) -> Bool {
  Cut { older: bucket, newer: level }.strength() > chance_strength(level, significance)
}
