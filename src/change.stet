// Where a change is among the buckets, and the range in which it may have begun.

must only panic explicitly

import ./cut { Cut }

// Cut number n divides the first n buckets from the rest.
pub data Change { cut: Size, earliest_cut: Size, latest_cut: Size }

// Says that the cuts are in order, and that each has a bucket on both sides.
pub fn Change.is_inside(self, bucket_count: Int) -> Bool {
  0 < @earliest_cut <= @cut <= @latest_cut < bucket_count
}

pub fn Change.moved_to(self, cut: Size) -> Change {
  Change { cut, earliest_cut: min(@earliest_cut, cut), latest_cut: max(@latest_cut, cut) }
}

// Returns the same change, with `count` more buckets in front of it.
pub inline fn Change.later_by(self, count: Size) -> Change {
  Change { cut: @cut + count, earliest_cut: @earliest_cut + count, latest_cut: @latest_cut + count }
}

// Twice the log-likelihood ratio that bounds a 99% confidence set for a step's position (Siegmund,
// 1988).
const plausible_shortfall = 10.6

// Finds the first and last of the cuts that explain the errors nearly as well as the strongest.
pub fn plausible_cuts(cuts: [Cut], strongest: Size) -> Change {
  require strongest < cuts.size
  claim result.cut == strongest
  claim if 0 < strongest < cuts.size - 1 { result.is_inside(cuts.size - 1) }

  best = cuts[strongest]
  noise = max(best.older.variance(), best.newer.variance())
  needed = best.strength() - plausible_shortfall * noise

  var change = Change { cut: strongest, earliest_cut: strongest, latest_cut: strongest }
  for at in 1..cuts.size - 1 {
    if cuts[at].strength() < needed { continue }
    change.earliest_cut = min(change.earliest_cut, at)
    change.latest_cut = max(change.latest_cut, at)
  }

  change
}
