// Splits a change in mean error into a shift within categories and a shift in their mix, by
// Kitagawa's decomposition.

import ./places { Places, all_places, has_places, rounded, step_of }
import ./scoring { Amount }
import ./tally { Tally }

// One category's cases on the two sides of a change.
pub data Category { before: Tally, after: Tally }

// Says that its exact mean error is the same on both sides, or that a side has no mean.
pub spec fn Category.is_unchanged(self) -> Bool {
  @before.scored == 0
    or @after.scored == 0
    or @before.total * @after.scored == @after.total * @before.scored
}

// Says that it has outcomes on both sides, whose means differ even after the working's rounding.
pub spec fn Category.has_moved(self) -> Bool {
  @before.scored > 0
    and @after.scored > 0
    and @before.total * fine_per_thousandth / @before.scored
      != @after.total * fine_per_thousandth / @after.scored
}

// Says that it has exactly the same mean error on both sides, or none on either.
pub spec fn Category.is_blameless(self) -> Bool {
  @is_unchanged() and (@before.scored == 0) == (@after.scored == 0)
}

pub data Contributions { within: Amount, mix: Amount }

// The working is in millionths of a thousandth, so that only the last rounding shows.
const fine_per_thousandth = 1_000_000

// `change` is the difference between the two sides' means, each rounded to that many places. Each
// side needs a scored case.
pub fn split(change: Amount, categories: [Category], places: Places = all_places) -> Contributions {
  claim result.within + result.mix == change
  claim if has_places(change.units, places) {
    has_places(result.within.units, places) and has_places(result.mix.units, places)
  }

  // The model isn't blamed for a change in the mix alone.
  claim if every category in categories { category.is_unchanged() } { result.within == 0 }
  claim result.within == 0 or any category in categories { category.has_moved() }

  sides = compare(categories)
  spec is_all_mix = every category in categories { not category.has_moved() }
  prove if every category in categories { category.is_unchanged() } { is_all_mix }

  (before, after, only_mix_changed) = (sides.old_mean, sides.new_mean, sides.unshifted_mean)

  // This is the unseen shift, with the rounding of those two means in it. That's at most 1 in the
  // working, but it decides which way an exact half goes, so the answers depend on it.
  supposed = Supposed { ..sides.supposed, unseen_shift: after - only_mix_changed }
  only_errors_changed =
    sides.means.sum(one => one.old_count * (one.old_mean + one.shift(supposed))) / sides.old_count

  prove if is_all_mix { only_errors_changed == before }

  // Each contribution is the average of its effect if it came first, and if it came second.
  twice_within = (only_errors_changed - before) + (after - only_mix_changed)
  twice_mix = (only_mix_changed - before) + (after - only_errors_changed)

  // The larger one takes what rounding leaves over, so a cause that played no part stays at zero.
  if twice_within.abs() <= twice_mix.abs() {
    within = rounded_half(twice_within, places)
    Contributions { within, mix: change - within }
  } else {
    mix = rounded_half(twice_mix, places)
    Contributions { within: change - mix, mix }
  }
}

// Divides the `within` of these categories' split among them.
pub fn parts_of(
  within: Amount,
  categories: Map<Text, Category>,
  places: Places,
) -> Map<Text, Amount> {
  proved require within == 0 or any _, category in categories { category.has_moved() }
  proved require has_places(within.units, places)
  claim every _, part in result { has_places(part.units, places) }
  claim every name: Text { result.has(name) == categories.has(name) }
  claim result.values().sum(part => part.units) == within.units
  claim every name, category in categories {
    if category.is_blameless() { result.get(name) == 0 }
  }

  claim if every _, category in categories { category.is_unchanged() } {
    every _, part in result { part == 0 }
  }

  sides = compare(categories.values())
  spec is_all_mix = every _, category in categories { category.is_unchanged() }
  prove if is_all_mix {
    sides.supposed.arrival_shift == 0 and sides.supposed.unseen_shift == 0
  }

  var parts = Map<Text, Amount>(), shifted = List<Rounding>()
  for name, category in categories {
    invariant every key: Text {
      parts.has(key) == (categories.has(key) and not _rest.has(key))
    }

    invariant every key, part in parts {
      if is_all_mix or categories[key].is_blameless() { part == 0 }
    }

    invariant every rounding in shifted {
      parts.has(rounding.name) and not is_all_mix and not categories[rounding.name].is_blameless()
    }

    invariant shifted.size > 0 or every key, _ in parts { not categories[key].has_moved() }
    invariant shifted.size > 0 or every _, part in parts { part == 0 }
    invariant every _, part in parts { has_places(part.units, places) }
    invariant has_places(parts.values().sum(part => part.units), places)

    own = means_of(category)
    shift = own.shift(sides.supposed)
    twice = shift * own.old_count / sides.old_count + shift * own.new_count / sides.new_count
    part = rounded_half(twice, places)
    parts[name] = part
    if shift != 0 {
      shifted.push(Rounding { name, gain: i128(part.units) * 2 * fine_per_thousandth - twice })
    }
  }

  shifted.sort_by(rounding => rounding.gain)
  share_leftover(edit parts, within, shifted, places)
  parts
}

// Makes the parts add up to `whole`, by sharing what's left over evenly among the `takers`. The
// earlier ones are the first to get more, and the last to get less. In the last place, what's left
// is at most 1.5 and a half for each taker, so each part stays within 2 of its exact value.
fn share_leftover(
  edit parts: Map<Text, Amount>,
  whole: Amount,
  takers: [Rounding],
  places: Places,
) {
  proved require every taker in takers { parts.has(taker.name) }
  proved require takers.size > 0 or parts.values().sum(part => part.units) == whole.units
  proved require has_places(whole.units - parts.values().sum(part => part.units), places)
  proved require every _, part in parts { has_places(part.units, places) }
  claim every _, part in parts { has_places(part.units, places) }
  claim parts.values().sum(part => part.units) == whole.units
  claim every name: Text { parts.has(name) == (old parts).has(name) }
  claim every name: Text {
    parts.get(name) == (old parts).get(name) or any taker in takers { taker.name == name }
  }

  step = step_of(places)
  var left = whole.units - parts.values().sum(part => part.units)
  for at, taker in takers {
    invariant parts.values().sum(part => part.units) + left == whole.units
    invariant at < takers.size or left == 0
    invariant has_places(left, places) and every _, part in parts { has_places(part.units, places) }
    invariant every name: Text { parts.has(name) == (old parts).has(name) }
    invariant every name: Text {
      parts.get(name) == (old parts).get(name) or any other in takers { other.name == name }
    }

    share = (left / step).ceil_div(takers.size - at) * step
    parts[taker.name] += Amount.units(share)
    left -= share
  }
}

// How much a category's part gained by being rounded.
data Rounding { name: Text, gain: i128 }

// The two sides of a change, as both the contributions and the parts see them.
data Comparison {
  means: List<Means>,
  old_count: Size,
  old_mean: i128,
  new_count: Size,
  new_mean: i128,
  unshifted_mean: i128,  // What `new_mean` would be if no category had shifted.
  supposed: Supposed,
}

// The shifts that a category is taken to have if it has outcomes on only the newer side, or on only
// the older.
data Supposed { arrival_shift: i128, unseen_shift: i128 }

// It takes this many newer outcomes in matched categories to say how a new category has shifted. A
// category is matched if it has a known outcome on both sides.
const fewest_matched = 32

fn compare(categories: [Category]) -> Comparison {
  claim (result.new_mean - result.unshifted_mean - result.supposed.unseen_shift).abs() <= 1
  claim if every category in categories { not category.has_moved() } {
    result.supposed == Supposed { arrival_shift: 0, unseen_shift: 0 }
      and result.unshifted_mean == result.new_mean
      and every one in result.means { one.old_mean == one.new_mean }
  }

  means = categories.map(means_of)
  old_count = means.sum(one => one.old_count)
  new_count = means.sum(one => one.new_count)
  matched_count = means.sum(one => if one.old_count > 0 { one.new_count } else { 0 })
  matched_shifts = means.sum(one => one.new_count * (one.new_mean - one.old_mean))

  // With many small categories, most are new by chance. Each is taken to have shifted as the
  // matched outcomes did on average, if there are enough of those to tell.
  arrival_shift = if matched_count >= fewest_matched { matched_shifts / matched_count } else { 0 }

  // The newer side is short, so it may lack many categories by chance. Each of those is taken to
  // have shifted as the newer cases did on average, or a stale model would pass for a changed mix.
  // Rounding toward 0 keeps both shifts at 0 where the exact means' changes cancel.
  all_shifts = matched_shifts + (new_count - matched_count) * arrival_shift
  unseen_shift = all_shifts / new_count

  new_total = means.sum(one => one.new_count * one.new_mean)
  Comparison {
    old_count,
    old_mean: means.sum(one => one.old_count * one.old_mean) / old_count,
    new_count,
    new_mean: new_total / new_count,
    unshifted_mean: (new_total - all_shifts) / new_count,
    supposed: Supposed { arrival_shift, unseen_shift },
    means,
  }
}

// One category's mean error on each side, and how many outcomes each is the mean of.
data Means { old_count: Size, old_mean: i128, new_count: Size, new_mean: i128 }

// Returns how far the category's mean has moved, or is taken to have.
fn Means.shift(self, supposed: Supposed) -> i128 {
  match (@old_count > 0, @new_count > 0) {
    (true, true) => @new_mean - @old_mean
    (false, true) => supposed.arrival_shift
    (true, false) => supposed.unseen_shift
    (false, false) => 0
  }
}

// An unmatched category gives no sign of its own that its predictions changed, so here it has the
// same mean on both sides. Where a mean defaults to 0, it has no weight.
fn means_of(category: Category) -> Means {
  claim (result.old_mean != result.new_mean) == category.has_moved()
  claim if category.is_unchanged() { result.old_mean == result.new_mean } by {
    equal_quotients(
      category.before.total * fine_per_thousandth,
      category.before.scored,
      category.after.total * fine_per_thousandth,
      category.after.scored,
    )
  }

  (old_mean, new_mean) = (fine_mean(category.before), fine_mean(category.after))
  Means {
    old_count: category.before.scored,
    old_mean: old_mean else new_mean else 0,
    new_count: category.after.scored,
    new_mean: new_mean else old_mean else 0,
  }
}

fn fine_mean(tally: Tally) -> i128? {
  if tally.scored == 0 { none } else { tally.total * fine_per_thousandth / tally.scored }
}

fn rounded_half(twice: i128, places: Places) -> Amount {
  rounded(twice, 2 * fine_per_thousandth, places)
}

proof fn equal_quotients(a: Int, b: Int, c: Int, d: Int) {
  require a >= 0 and c >= 0
  claim if b > 0 and d > 0 and a * d == c * b { a / b == c / d }
}
