// Splits a change in mean error into a shift within categories and a shift in their mix, by
// Kitagawa's decomposition.

import ./scoring { Amount }
import ./tally { Tally }

// One category's cases on the two sides of a change.
pub data Category { before: Tally, after: Tally }

pub data Contributions { within: Amount, mix: Amount }

// The working is in millionths of a thousandth, so that only the last rounding shows.
const fine_per_thousandth = 1_000_000

// `change` is the difference between the two sides' rounded means. Each side needs a scored case.
pub fn split(change: Amount, categories: [Category]) -> Contributions {
  claim result.within + result.mix == change

  shifts = categories.map(shift_of)
  before = weighted_mean(shifts.map(shift => (shift.old_count, shift.old_mean)))
  only_mix_changed = weighted_mean(shifts.map(shift => (shift.new_count, shift.old_mean)))
  after = weighted_mean(shifts.map(shift => (shift.new_count, shift.new_mean)))

  // The newer side is short, so it may lack many categories by chance. Each of those is taken to
  // have shifted as the newer cases did on average, or a stale model would pass for a changed mix.
  unseen_shift = after - only_mix_changed
  only_errors_changed = weighted_mean(shifts.map(shift => {
    (
      shift.old_count,
      if shift.new_count > 0 { shift.new_mean } else { shift.old_mean + unseen_shift },
    )
  }))

  // Each contribution is the average of its effect if it came first, and if it came second.
  twice_within = (only_errors_changed - before) + (after - only_mix_changed)
  twice_mix = (only_mix_changed - before) + (after - only_errors_changed)

  // The larger one takes what rounding leaves over, so a cause that played no part stays at zero.
  if twice_within.abs() <= twice_mix.abs() {
    within = rounded_half(twice_within)
    Contributions { within, mix: change - within }
  } else {
    mix = rounded_half(twice_mix)
    Contributions { within: change - mix, mix }
  }
}

data Shift { old_count: Size, old_mean: i128, new_count: Size, new_mean: i128 }

// A new category gives no sign that its predictions changed. So it has the same mean on both sides,
// and its arrival counts as mix. Where a mean defaults to 0, it has no weight.
fn shift_of(category: Category) -> Shift {
  (old_mean, new_mean) = (fine_mean(category.before), fine_mean(category.after))
  Shift {
    old_count: category.before.scored,
    old_mean: old_mean else new_mean else 0,
    new_count: category.after.scored,
    new_mean: new_mean else 0,
  }
}

fn fine_mean(tally: Tally) -> i128? {
  if tally.scored == 0 { none } else { tally.total * fine_per_thousandth / tally.scored }
}

fn weighted_mean(means: [(Size, i128)]) -> i128 {
  means.sum(((count, mean)) => count * mean) / means.sum(((count, _)) => i128(count))
}

fn rounded_half(twice: i128) -> Amount {
  Amount.units(Int((twice + fine_per_thousandth).floor_div(2 * fine_per_thousandth)))
}
