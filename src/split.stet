// Splits a change in mean error into a shift within categories and a shift in their mix, by
// Kitagawa's decomposition.

import ./scoring { Amount }
import ./tally { Tally }

// One category's cases on the two sides of a change.
pub data Category { before: Tally, after: Tally }

// Says that its exact mean error is the same on both sides, or that a side has no mean.
pub spec fn Category.is_unchanged(self) -> Bool {
  @before.scored == 0
    or @after.scored == 0
    or @before.total * @after.scored == @after.total * @before.scored
}

pub data Contributions { within: Amount, mix: Amount }

// The working is in millionths of a thousandth, so that only the last rounding shows.
const fine_per_thousandth = 1_000_000

// It takes this many newer outcomes in matched categories to say how a new category has shifted. A
// category is matched if it has a known outcome on both sides.
const fewest_matched = 32

// `change` is the difference between the two sides' rounded means. Each side needs a scored case.
pub fn split(change: Amount, categories: [Category]) -> Contributions {
  claim result.within + result.mix == change

  // The model isn't blamed for a change in the mix alone.
  claim if every category in categories { category.is_unchanged() } { result.within == 0 }

  shifts = categories.map(shift_of)
  spec is_all_mix = every category in categories { category.is_unchanged() }
  prove if is_all_mix {
    every shift in shifts { shift.old_mean == shift.new_mean }
  }

  old_count = shifts.sum(shift => shift.old_count)
  new_count = shifts.sum(shift => shift.new_count)
  before = shifts.sum(shift => shift.old_count * shift.old_mean) / old_count
  after = shifts.sum(shift => shift.new_count * shift.new_mean) / new_count

  // With many small categories, most are new by chance. Each is taken to have shifted as the
  // matched outcomes did on average, if there are enough of those to tell.
  arrival_shift = matched_shift(shifts) else 0
  prove if is_all_mix { arrival_shift == 0 }
  only_mix_changed = shifts.sum(shift => {
    shift.new_count
      * if shift.old_count > 0 { shift.old_mean } else { shift.old_mean - arrival_shift }
  }) / new_count

  // The newer side is short, so it may lack many categories by chance. Each of those is taken to
  // have shifted as the newer cases did on average, or a stale model would pass for a changed mix.
  unseen_shift = after - only_mix_changed
  prove if is_all_mix { unseen_shift == 0 }
  only_errors_changed = shifts.sum(shift => {
    shift.old_count
      * if shift.new_count > 0 { shift.new_mean } else { shift.old_mean + unseen_shift }
  }) / old_count

  prove if is_all_mix { only_errors_changed == before }

  // Each contribution is the average of its effect if it came first, and if it came second.
  twice_within = (only_errors_changed - before) + (after - only_mix_changed)
  twice_mix = (only_mix_changed - before) + (after - only_errors_changed)

  // The larger one takes what rounding leaves over, so a cause that played no part stays at zero.
  if twice_within.abs() <= twice_mix.abs() {
    within = rounded_half(twice_within)
    Contributions { within, mix: change - within }
  } else {
    mix = rounded_half(twice_mix)
    Contributions { within: change - mix, mix }
  }
}

// Divides the `within` of these categories' split among them.
pub fn parts_of(within: Amount, categories: Map<Text, Category>) -> Map<Text, Amount> {
  shifts = categories.values().map(shift_of)
  old_count = shifts.sum(shift => shift.old_count)
  new_count = shifts.sum(shift => shift.new_count)

  // These are the shifts that `split` supposes. Rounding toward 0 keeps them at 0 where the exact
  // means' changes cancel.
  arrival_shift = matched_shift(shifts) else 0
  unseen_shift = matched_shift(shifts) else matched_growth(shifts) / new_count

  var parts = Map<Text, Amount>(), shifted = List<Rounding>()
  for name, category in categories {
    shift = shift_of(category)
    growth = match (shift.old_count > 0, shift.new_count > 0) {
      (true, true) => shift.new_mean - shift.old_mean
      (false, true) => arrival_shift
      (true, false) => unseen_shift
      (false, false) => 0
    }

    twice = growth * shift.old_count / old_count + growth * shift.new_count / new_count
    part = rounded_half(twice)
    parts[name] = part
    if growth != 0 {
      shifted.push(Rounding { name, gain: i128(part.units) * 2 * fine_per_thousandth - twice })
    }
  }

  // What's left over is at most 1.5 thousandths, and a half for each of these. It's shared evenly,
  // and those that gained least by rounding are the first to get more and the last to get less.
  shifted.sort_by(rounding => rounding.gain)
  var left = within.units - parts.values().sum(part => part.units)
  for at, rounding in shifted {
    share = left.ceil_div(shifted.size - at)
    parts[rounding.name] += Amount.units(share)
    left -= share
  }

  parts
}

// How much a category's part gained by being rounded.
data Rounding { name: Text, gain: i128 }

// Returns the average shift of the newer outcomes in matched categories, if there are enough.
fn matched_shift(shifts: [Shift]) -> i128? {
  matched = shifts.sum(shift => if shift.old_count > 0 { shift.new_count } else { 0 })
  if matched >= fewest_matched { matched_growth(shifts) / matched } else { none }
}

fn matched_growth(shifts: [Shift]) -> i128 {
  shifts.sum(shift => shift.new_count * (shift.new_mean - shift.old_mean))
}

data Shift { old_count: Size, old_mean: i128, new_count: Size, new_mean: i128 }

// An unmatched category gives no sign of its own that its predictions changed, so here it has the
// same mean on both sides. Where a mean defaults to 0, it has no weight.
fn shift_of(category: Category) -> Shift {
  claim if category.is_unchanged() { result.old_mean == result.new_mean } by {
    equal_quotients(
      category.before.total * fine_per_thousandth,
      category.before.scored,
      category.after.total * fine_per_thousandth,
      category.after.scored,
    )
  }

  (old_mean, new_mean) = (fine_mean(category.before), fine_mean(category.after))
  Shift {
    old_count: category.before.scored,
    old_mean: old_mean else new_mean else 0,
    new_count: category.after.scored,
    new_mean: new_mean else old_mean else 0,
  }
}

fn fine_mean(tally: Tally) -> i128? {
  if tally.scored == 0 { none } else { tally.total * fine_per_thousandth / tally.scored }
}

fn rounded_half(twice: i128) -> Amount {
  Amount.units(Int((twice + fine_per_thousandth).floor_div(2 * fine_per_thousandth)))
}

proof fn equal_quotients(a: Int, b: Int, c: Int, d: Int) {
  require a >= 0 and c >= 0
  claim if b > 0 and d > 0 and a * d == c * b { a / b == c / d }
}
