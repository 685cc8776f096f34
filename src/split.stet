// Splits a change in mean error into a shift within categories and a shift in their mix, by
// Kitagawa's decomposition.

import ./places { Places, all_places, has_places, rounded, step_of }
import ./scoring { Amount }
import ./tally { Tally }

// One category's cases on the two sides of a change.
pub data Category { before: Tally, after: Tally }

// Says that its exact mean error is the same on both sides, or that a side has no mean.
pub spec fn Category.is_unchanged(self) -> Bool {
  @before.scored == 0
    or @after.scored == 0
    or @before.total * @after.scored == @after.total * @before.scored
}

// Says that it has outcomes on both sides, whose means differ even after the working's rounding.
pub spec fn Category.has_moved(self) -> Bool {
  @before.scored > 0
    and @after.scored > 0
    and @before.total * fine_per_thousandth / @before.scored
      != @after.total * fine_per_thousandth / @after.scored
}

// Says that it has exactly the same mean error on both sides, or none on either.
pub spec fn Category.is_blameless(self) -> Bool {
  @is_unchanged() and (@before.scored == 0) == (@after.scored == 0)
}

pub data Contributions { within: Amount, mix: Amount }

// The working is in millionths of a thousandth, so that only the last rounding shows.
const fine_per_thousandth = 1_000_000

// It takes this many newer outcomes in matched categories to say how a new category has shifted. A
// category is matched if it has a known outcome on both sides.
const fewest_matched = 32

// `change` is the difference between the two sides' means, each rounded to that many places. Each
// side needs a scored case.
pub fn split(change: Amount, categories: [Category], places: Places = all_places) -> Contributions {
  claim result.within + result.mix == change
  claim if has_places(change.units, places) {
    has_places(result.within.units, places) and has_places(result.mix.units, places)
  }

  // The model isn't blamed for a change in the mix alone.
  claim if every category in categories { category.is_unchanged() } { result.within == 0 }
  claim result.within == 0 or any category in categories { category.has_moved() }

  shifts = categories.map(shift_of)
  spec is_all_mix = every category in categories { not category.has_moved() }
  prove if every category in categories { category.is_unchanged() } { is_all_mix }
  prove if is_all_mix {
    every shift in shifts { shift.old_mean == shift.new_mean }
  }

  old_count = shifts.sum(shift => shift.old_count)
  new_count = shifts.sum(shift => shift.new_count)
  before = shifts.sum(shift => shift.old_count * shift.old_mean) / old_count
  after = shifts.sum(shift => shift.new_count * shift.new_mean) / new_count

  // With many small categories, most are new by chance. Each is taken to have shifted as the
  // matched outcomes did on average, if there are enough of those to tell.
  arrival_shift = matched_shift(shifts) else 0
  prove if is_all_mix { arrival_shift == 0 }
  only_mix_changed = shifts.sum(shift => {
    shift.new_count
      * if shift.old_count > 0 { shift.old_mean } else { shift.old_mean - arrival_shift }
  }) / new_count

  // The newer side is short, so it may lack many categories by chance. Each of those is taken to
  // have shifted as the newer cases did on average, or a stale model would pass for a changed mix.
  unseen_shift = after - only_mix_changed
  prove if is_all_mix { unseen_shift == 0 }
  only_errors_changed = shifts.sum(shift => {
    shift.old_count
      * if shift.new_count > 0 { shift.new_mean } else { shift.old_mean + unseen_shift }
  }) / old_count

  prove if is_all_mix { only_errors_changed == before }

  // Each contribution is the average of its effect if it came first, and if it came second.
  twice_within = (only_errors_changed - before) + (after - only_mix_changed)
  twice_mix = (only_mix_changed - before) + (after - only_errors_changed)

  // The larger one takes what rounding leaves over, so a cause that played no part stays at zero.
  if twice_within.abs() <= twice_mix.abs() {
    within = rounded_half(twice_within, places)
    Contributions { within, mix: change - within }
  } else {
    mix = rounded_half(twice_mix, places)
    Contributions { within: change - mix, mix }
  }
}

// Divides the `within` of these categories' split among them.
pub fn parts_of(
  within: Amount,
  categories: Map<Text, Category>,
  places: Places,
) -> Map<Text, Amount> {
  proved require within == 0 or any _, category in categories { category.has_moved() }
  proved require has_places(within.units, places)
  claim every _, part in result { has_places(part.units, places) }
  claim every name: Text { result.has(name) == categories.has(name) }
  claim result.values().sum(part => part.units) == within.units
  claim every name, category in categories {
    if category.is_blameless() { result.get(name) == 0 }
  }

  claim if every _, category in categories { category.is_unchanged() } {
    every _, part in result { part == 0 }
  }

  shifts = categories.values().map(shift_of)
  old_count = shifts.sum(shift => shift.old_count)
  new_count = shifts.sum(shift => shift.new_count)

  // These are the shifts that `split` supposes. Rounding toward 0 keeps them at 0 where the exact
  // means' changes cancel.
  arrival_shift = matched_shift(shifts) else 0
  unseen_shift = matched_shift(shifts) else matched_growth(shifts) / new_count

  spec is_all_mix = every _, category in categories { category.is_unchanged() }
  prove if is_all_mix {
    every shift in shifts { shift.old_mean == shift.new_mean }
  }

  prove if is_all_mix { arrival_shift == 0 and unseen_shift == 0 }

  var parts = Map<Text, Amount>(), shifted = List<Rounding>()
  for name, category in categories {
    invariant every key: Text {
      parts.has(key) == (categories.has(key) and not _rest.has(key))
    }

    invariant every key, part in parts {
      if is_all_mix or categories[key].is_blameless() { part == 0 }
    }

    invariant every rounding in shifted {
      parts.has(rounding.name) and not is_all_mix and not categories[rounding.name].is_blameless()
    }

    invariant shifted.size > 0 or every key, _ in parts { not categories[key].has_moved() }
    invariant shifted.size > 0 or every _, part in parts { part == 0 }
    invariant every _, part in parts { has_places(part.units, places) }
    invariant has_places(parts.values().sum(part => part.units), places)

    shift = shift_of(category)
    growth = match (shift.old_count > 0, shift.new_count > 0) {
      (true, true) => shift.new_mean - shift.old_mean
      (false, true) => arrival_shift
      (true, false) => unseen_shift
      (false, false) => 0
    }

    twice = growth * shift.old_count / old_count + growth * shift.new_count / new_count
    part = rounded_half(twice, places)
    parts[name] = part
    if growth != 0 {
      shifted.push(Rounding { name, gain: i128(part.units) * 2 * fine_per_thousandth - twice })
    }
  }

  shifted.sort_by(rounding => rounding.gain)
  share_leftover(edit parts, within, shifted, places)
  parts
}

// Makes the parts add up to `whole`, by sharing what's left over evenly among the `takers`. The
// earlier ones are the first to get more, and the last to get less. In the last place, what's left
// is at most 1.5 and a half for each taker, so each part stays within 2 of its exact value.
fn share_leftover(
  edit parts: Map<Text, Amount>,
  whole: Amount,
  takers: [Rounding],
  places: Places,
) {
  proved require every taker in takers { parts.has(taker.name) }
  proved require takers.size > 0 or parts.values().sum(part => part.units) == whole.units
  proved require has_places(whole.units - parts.values().sum(part => part.units), places)
  proved require every _, part in parts { has_places(part.units, places) }
  claim every _, part in parts { has_places(part.units, places) }
  claim parts.values().sum(part => part.units) == whole.units
  claim every name: Text { parts.has(name) == (old parts).has(name) }
  claim every name: Text {
    parts.get(name) == (old parts).get(name) or any taker in takers { taker.name == name }
  }

  step = step_of(places)
  var left = whole.units - parts.values().sum(part => part.units)
  for at, taker in takers {
    invariant parts.values().sum(part => part.units) + left == whole.units
    invariant at < takers.size or left == 0
    invariant has_places(left, places) and every _, part in parts { has_places(part.units, places) }
    invariant every name: Text { parts.has(name) == (old parts).has(name) }
    invariant every name: Text {
      parts.get(name) == (old parts).get(name) or any other in takers { other.name == name }
    }

    share = (left / step).ceil_div(takers.size - at) * step
    parts[taker.name] += Amount.units(share)
    left -= share
  }
}

// How much a category's part gained by being rounded.
data Rounding { name: Text, gain: i128 }

// Returns the average shift of the newer outcomes in matched categories, if there are enough.
fn matched_shift(shifts: [Shift]) -> i128? {
  matched = shifts.sum(shift => if shift.old_count > 0 { shift.new_count } else { 0 })
  if matched >= fewest_matched { matched_growth(shifts) / matched } else { none }
}

fn matched_growth(shifts: [Shift]) -> i128 {
  shifts.sum(shift => shift.new_count * (shift.new_mean - shift.old_mean))
}

data Shift { old_count: Size, old_mean: i128, new_count: Size, new_mean: i128 }

// An unmatched category gives no sign of its own that its predictions changed, so here it has the
// same mean on both sides. Where a mean defaults to 0, it has no weight.
fn shift_of(category: Category) -> Shift {
  claim (result.old_mean != result.new_mean) == category.has_moved()
  claim if category.is_unchanged() { result.old_mean == result.new_mean } by {
    equal_quotients(
      category.before.total * fine_per_thousandth,
      category.before.scored,
      category.after.total * fine_per_thousandth,
      category.after.scored,
    )
  }

  (old_mean, new_mean) = (fine_mean(category.before), fine_mean(category.after))
  Shift {
    old_count: category.before.scored,
    old_mean: old_mean else new_mean else 0,
    new_count: category.after.scored,
    new_mean: new_mean else old_mean else 0,
  }
}

fn fine_mean(tally: Tally) -> i128? {
  if tally.scored == 0 { none } else { tally.total * fine_per_thousandth / tally.scored }
}

fn rounded_half(twice: i128, places: Places) -> Amount {
  rounded(twice, 2 * fine_per_thousandth, places)
}

proof fn equal_quotients(a: Int, b: Int, c: Int, d: Int) {
  require a >= 0 and c >= 0
  claim if b > 0 and d > 0 and a * d == c * b { a / b == c / d }
}
