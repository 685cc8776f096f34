// Decides whether the older and newer parts of a window differ clearly and lastingly.

must only panic explicitly

import ./bound {
  Significance, chance_strength, is_beyond_spread, is_clear, is_hidden_by_range, strays_from,
}
import ./change { Change, plausible_cuts }
import ./cut { Cut, MinCases }
import ./moments { Moments }

pub type Verdict =
  | steady
  | changed(Change)
  | too_small(Change)     // It's to be held back.
  | unsettled_past(Size)  // This many of the oldest buckets are no baseline for what followed.

// Says that the verdict's cuts are among the buckets, and leave enough cases on each side.
pub spec fn Verdict.is_sound(self, buckets: [Moments], min_cases: Int) -> Bool {
  match self {
    :steady => true
    :too_small(change) => change.is_inside(buckets.size)
    :changed(change) => change.is_inside(buckets.size)
      and buckets[..change.cut].sum(bucket => bucket.count) >= max(min_cases, 64)
      and buckets[change.cut..].sum(bucket => bucket.count) >= max(min_cases, 64)
    :unsettled_past(end) => 0 < end < buckets.size
      and buckets[end..].sum(bucket => bucket.count) >= minimums_to_keep * min_cases
  }
}

// `buckets` has the moments of each bucket, oldest first. `follows_burst` says that the cases just
// before them were dropped as an unsettled past.
pub fn search(
  buckets: [Moments],
  min_cases: MinCases,
  significance: Significance,
  follows_burst: Bool = false,
) -> Verdict {
  claim result.is_sound(buckets, min_cases)

  verdict = test_strongest_cut(buckets, min_cases, significance, follows_burst)
  if verdict is not :steady or follows_burst { return verdict }

  // What's left of an earlier level can hide a step, or reverse it in a notice, which counts every
  // case. So if there's a step behind it, it's dropped, and the next search finds that step.
  end = leftover_end(buckets, min_cases, significance) else return :steady
  if all_cuts(buckets)[end].newer.count < minimums_to_keep * min_cases { return :steady }
  behind = test_strongest_cut(buckets[end..], min_cases, significance, follows_burst: true)
  if behind is :changed(_) { :unsettled_past(end) } else { :steady }
}

// If the window begins with errors that are unlike those after them, returns where they end. It
// looks at twice the minimum of cases, or a bucket for each part if that's more.
fn leftover_end(buckets: [Moments], min_cases: MinCases, significance: Significance) -> Size? {
  claim if result is some(end) { 0 < end < buckets.size }

  var size = 0, count = i128(0)
  for bucket in buckets {
    if size >= parts_per_side and count + bucket.count > 2 * min_cases { break }
    size += 1
    count += bucket.count
  }

  // The last part of those sets the level, and each bucket that agrees with it adds to it.
  var level = Moments.empty()
  for at, bucket in reverse buckets[..size] {
    is_set = at + 1 < size and level.count * parts_per_side >= count
    if is_set and strays_from(bucket, level, significance) { return at + 1 }
    level = bucket.plus(level)
  }

  none
}

// Judges the boundary that best divides the buckets.
fn test_strongest_cut(
  buckets: [Moments],
  min_cases: MinCases,
  significance: Significance,
  follows_burst: Bool,
) -> Verdict {
  claim result.is_sound(buckets, min_cases)

  cuts = all_cuts(buckets)
  at = strongest_cut(cuts, min_cases) else return :steady
  cut = cuts[at]

  // A change of less than a thousandth is never reported, but could stay the strongest for long.
  if cut.direction() is :level and is_beyond_spread(cut, significance) {
    if test_strongest_cut(buckets[at..], min_cases, significance, follows_burst) is :changed(next) {
      return :changed(next.later_by(at))
    }
  }

  // One wild error on the older side widens the bound. That could hide a change for good, or until
  // the buckets around it are too coarse to show it.
  if cut.has_minimum(min_cases) and is_hidden_by_range(cut, significance) {
    change =
      change_behind_wild_error(buckets, cuts, at, min_cases, significance) else return :steady
    return :changed(change)
  }

  if not is_lasting(buckets, cuts, at, min_cases, significance) { return :steady }

  // An old burst lifts the older side's mean, and would be reported as a fall that never happened.
  lapse_end = last_lapse(buckets[..at], cut.older, cut.newer) else {
    if not outweighs_bursts(buckets, at, min_cases, significance) { return :steady }

    // The newer side is the next baseline, where a few errors at the old level could hide a step.
    start = if holds_old_level(buckets[at], cut.older, cuts[at + 1].newer, significance) {
      at + 1
    } else {
      at
    }

    if not cuts[start].has_minimum(min_cases) { return :steady }
    return :changed(plausible_cuts(cuts, at).moved_to(start))
  }

  // Once the past is dropped, nothing shows that the errors used to have another level.
  if change_behind_burst(buckets, cuts, at, min_cases, significance) is some(change) {
    return :changed(change)
  }

  if cut.newer.count < minimums_to_keep * min_cases { return :steady }

  // A second burst may be a daily rush, and dropping each would leave no baseline for a change. So
  // wait until the newer side is much longer than the older.
  if cut.newer.count < 2 * cut.older.count {
    if follows_burst
        or burst_from(buckets, at, min_cases, significance, Burst.clarity) is not none {
      return :steady
    }
  }

  // The minimum may have pushed the cut well past an early burst, and the calm between the two is
  // the next baseline. The bucket after the burst goes too, since it may hold the last of it.
  burst_end = cuts[..=at].find_max_by(earlier => earlier.strength()) else panic("there's a cut")
  :unsettled_past(min(lapse_end, burst_end + 1))
}

// The past is only dropped in silence once this many times the minimum has followed it. By then, a
// change since the burst has either lasted long enough to be found, or has a baseline of its own.
const minimums_to_keep = 4

// Says that the sides of the cut `at` differ clearly, and that the newer one has kept its level.
fn is_lasting(
  buckets: [Moments],
  cuts: [Cut],
  at: Size,
  min_cases: MinCases,
  significance: Significance,
) -> Bool {
  require cuts.size == buckets.size + 1 and at < cuts.size
  claim if result { cuts[at].has_minimum(min_cases) }

  // If the newer side is too short, wait. Moving the cut back to fill it would misdate the change.
  cut = cuts[at]
  if not cut.has_minimum(min_cases) or not is_clear(cut, significance) { return false }

  // With fewer buckets than parts, a burst on the edge between two could reach them all.
  if buckets[at..].count(bucket => bucket.count > 0) < parts_per_side { return false }
  if may_be_two_bursts(buckets[at..], cut.newer, cut.older, min_cases) { return false }
  last_lapse(buckets[at..], cut.newer, cut.older) is none
}

// Says that the bucket between `older` and `newer` still has some errors at the older level.
fn holds_old_level(
  bucket: Moments,
  older: Moments,
  newer: Moments,
  significance: Significance,
) -> Bool {
  strays_from(bucket, newer, significance)
    and (bucket.mean > newer.mean) == (older.mean > newer.mean)
}

// Searches again, leaving out the buckets around the highest error before the cut `at`.
fn change_behind_wild_error(
  buckets: [Moments],
  cuts: [Cut],
  at: Size,
  min_cases: MinCases,
  significance: Significance,
) -> Change? {
  require cuts.size == buckets.size + 1 and at < cuts.size

  wildest = try buckets[..at].find_max_by(bucket => bucket.highest)

  // It may be one of a few in a row, which can reach into the bucket on either side.
  (start, end) = (max(wildest - 1, 0), min(wildest + 2, at))
  var calm = copy buckets
  for near in start..end { calm[near] = Moments.empty() }
  change_in_calm(calm, cuts, start, end, min_cases, significance)
}

// Searches again, leaving out the buckets from where the past was disturbed up to the cut `end`.
fn change_behind_burst(
  buckets: [Moments],
  cuts: [Cut],
  end: Size,
  min_cases: MinCases,
  significance: Significance,
) -> Change? {
  require cuts.size == buckets.size + 1 and end < buckets.size

  start = try strongest_cut(all_cuts(buckets[..end]), min_cases)
  if start - 1 < parts_per_side { return none }

  // The buckets just outside those two cuts may hold the first and the last of the burst.
  var calm = copy buckets
  for at in start - 1..=end { calm[at] = Moments.empty() }

  change_in_calm(calm, cuts, start, end, min_cases, significance)
}

// Searches buckets from which a burst between the cuts `start` and `end` has been emptied. `cuts`
// still counts it.
fn change_in_calm(
  calm: [Moments],
  cuts: [Cut],
  start: Size,
  end: Size,
  min_cases: MinCases,
  significance: Significance,
) -> Change? {
  require cuts.size == calm.size + 1 and start < cuts.size and end < cuts.size

  calm_cuts = all_cuts(calm)
  found = try strongest_cut(calm_cuts, min_cases)
  if not is_lasting(calm, calm_cuts, found, min_cases, significance) { return none }
  if calm[..found].count(bucket => bucket.count > 0) < parts_per_side { return none }
  step = calm_cuts[found]
  if last_lapse(calm[..found], step.older, step.newer) is not none { return none }
  if not outweighs_bursts(calm, found, min_cases, significance) { return none }

  // A notice counts every case. The burst goes on its older side, unless that reverses the change.
  cut = try [max(found, end), min(found, start)].first_where(at => {
    cuts[at].has_minimum(min_cases) and cuts[at].direction() == step.direction()
  })

  plausible_cuts(calm_cuts, found).moved_to(cut)
}

// Says that the gap at the cut `at` is more than bursts can account for. The bound doesn't show
// that, since it takes the cases to be independent, and a burst's cases come together.
fn outweighs_bursts(
  buckets: [Moments],
  at: Size,
  min_cases: MinCases,
  significance: Significance,
) -> Bool {
  require at <= buckets.size

  whole = all_cuts(buckets)[at]
  if may_be_two_bursts(buckets[..at], whole.older, whole.newer, min_cases) { return false }

  clearest = worst_burst(buckets, at, min_cases, significance, Burst.clarity) else return true

  // The bucket on either side goes too, since it may hold the first or the last of the burst.
  var calm = copy buckets
  for near in max(clearest.start - 1, 0)..min(clearest.end + 1, calm.size) {
    calm[near] = Moments.empty()
  }

  calm_cuts = all_cuts(calm)
  cut = calm_cuts[at]
  if cut.direction() != whole.direction() { return false }
  if not is_clear(cut, significance) { return false }

  // If there's another, bursts may recur, and the older buckets may be too coarse to show them all.
  // The first may have drawn the cut off a step, and what lies between the two isn't another.
  // The clearest won't do as their measure, since it may be a short rush, or part of a long one.
  step = strongest_cut(calm_cuts, min_cases) else at
  largest = worst_burst(calm, step, min_cases, significance, Burst.excess) else return true
  if cut.gap() * cut.effective_count() > bursts_to_outweigh * largest.excess() { return true }

  // A short side may never outweigh them. But a gap that they opened would leave some bucket at
  // the other side's level.
  calm[..at].all(bucket => keeps_level(bucket, cut.older, cut.newer))
    and calm[at..].all(bucket => keeps_level(bucket, cut.newer, cut.older))
}

// If a day with up to two bursts repeats, then wherever it's cut, neither side is more than two
// from its fair share. The burst that's left out adds one.
const bursts_to_outweigh = 3.0

// The buckets from `start` up to `end`. `contrast` has them as newer, and the rest of their side as
// older.
data Burst { start: Size, end: Size, contrast: Cut }

// Returns how much the burst adds to its side's total error, or takes from it.
fn Burst.excess(self) -> F64 { @contrast.gap() * F64(@contrast.newer.count) }

// Returns how much the burst stands out from the rest of its side.
fn Burst.clarity(self) -> F64 { @contrast.strength() }

// Finds the burst that ranks highest, on either side of the cut `at`.
fn worst_burst(
  buckets: [Moments],
  at: Size,
  min_cases: MinCases,
  significance: Significance,
  rank: fn(Burst) -> F64,
) -> Burst? {
  require at <= buckets.size

  older = burst_from(buckets[..at], 0, min_cases, significance, rank)
  newer = burst_from(buckets, at, min_cases, significance, rank)
  [older, newer].filter_map(burst => burst).max_by(rank)
}

// A burst needs only this share of the strength that a change does, since taking noise for one only
// puts a notice off.
const burst_share = 0.64

// Finds the burst that ranks highest among the buckets from `first` on. It tries each run of them
// that a burst of half the minimum could reach.
fn burst_from(
  buckets: [Moments],
  first: Size,
  min_cases: MinCases,
  significance: Significance,
  rank: fn(Burst) -> F64,
) -> Burst? {
  require first <= buckets.size

  cuts = all_cuts(buckets[first..])
  needed = burst_share * chance_strength(cuts[0].newer, significance)
  var worst: Burst? = none
  for start in first..buckets.size {
    if buckets[start].count == 0 { continue }

    var run = Moments.empty()
    for end in start + 1..=buckets.size {
      if run.count - buckets[start].count > min_cases / 2 { break }
      run = run.plus(buckets[end - 1])
      rest = cuts[start - first].older.plus(cuts[end - first].newer)

      // A run that's most of its side is the level, and it's the rest that stands out.
      if run.count > rest.count { break }
      burst = Burst { start, end, contrast: Cut { older: rest, newer: run } }
      if burst.clarity() <= needed or burst.contrast.direction() is :level { continue }
      if worst is some(earlier) and rank(earlier) >= rank(burst) { continue }
      worst = burst
    }
  }

  worst
}

// Includes the two cuts that leave a side empty.
fn all_cuts(buckets: [Moments]) -> List<Cut> {
  claim result.size == buckets.size + 1
  claim every at in 0..result.size {
    result[at].older.count == buckets[..at].sum(bucket => bucket.count)
      and result[at].newer.count == buckets[at..].sum(bucket => bucket.count)
  }

  var cuts = List.filled(buckets.size + 1, Cut { older: Moments.empty(), newer: Moments.empty() })
  for at, bucket in buckets { cuts[at + 1].older = cuts[at].older.plus(bucket) }
  for at, bucket in reverse buckets { cuts[at].newer = bucket.plus(cuts[at + 1].newer) }
  cuts
}

// A side has to keep its level in each of this many parts.
const parts_per_side = 4

// The older side needs a bucket for each part, or a burst could hide inside one large bucket.
fn strongest_cut(cuts: [Cut], min_cases: MinCases) -> Size? {
  claim if result is some(at) { parts_per_side <= at < cuts.size }

  first = max(try cuts.find_where(cut => cut.older.count >= min_cases), parts_per_side)
  if first >= cuts.size { return none }
  first + try cuts[first..].find_max_by(cut => cut.strength())
}

// Divides a side's buckets into parts with about as many scored cases each. If any part's mean is
// no nearer to its own side's than to the other's, returns the end of the last such part.
fn last_lapse(buckets: [Moments], own: Moments, other: Moments) -> Size? {
  claim if result is some(end) { 0 < end <= buckets.size }

  var lapse: Size? = none
  var part = Moments.empty(), parts_done = i128(0), cases_done = i128(0)
  for at, bucket in buckets {
    part = part.plus(bucket)
    cases_done += bucket.count

    // A part ends at the nearest boundary. At the next one, a bucket that's just short of a part
    // would be joined to its neighbor, and one burst could then reach every part.
    halfway_to_next = cases_done + (buckets.get(at + 1)?.count else 0) / 2
    is_full = halfway_to_next * parts_per_side >= own.count * (parts_done + 1)
    if part.count == 0 or not is_full { continue }

    if not keeps_level(part, own, other) { lapse = at + 1 }
    part = Moments.empty()
    parts_done += 1
  }

  lapse
}

// Says that a part's mean is nearer to its own side's than to the other's, or that it has none.
fn keeps_level(part: Moments, own: Moments, other: Moments) -> Bool {
  part.count == 0 or (part.mean - own.mean).abs() < (part.mean - other.mean).abs()
}

// Two bursts can reach every part of a side, and if it has few buckets, none may show the calm
// between them. Says that the side has so few, and is as such bursts would make it.
fn may_be_two_bursts(
  buckets: [Moments],
  own: Moments,
  other: Moments,
  min_cases: MinCases,
) -> Bool {
  if buckets.count(bucket => bucket.count > 0) >= 3 * parts_per_side { return false }

  // That calm is at the other side's level, where a step leaves errors in one bucket at most.
  reaching = buckets.count(bucket => {
    nearest = if other.mean < own.mean { bucket.lowest } else { bucket.highest }
    bucket.count > 0 and not keeps_level(Moments.single(nearest), own, other)
  })

  if reaching < 2 { return false }

  // The two last no longer than the minimum, nor than the calm between them. To open the gap, they
  // add at least this much variance, though their edges make some of it pass for noise.
  calm_to_burst = max(F64(own.count) / F64(min_cases) - 1.0, 1.0)
  needed = (own.mean - other.mean).powi(2) * calm_to_burst
  own.variance() - own.noise() > 0.7 * needed
}
