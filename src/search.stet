// Decides whether the older and newer parts of a window differ clearly and lastingly.

must only panic explicitly

import ./bound {
  Significance, chance_strength, is_beyond_spread, is_clear, is_hidden_by_range, strays_from,
}
import ./change { Change, plausible_cuts }
import ./cut { Cut, MinCases }
import ./levels { is_lasting, newer_level, older_level }
import ./moments { Moments }
import ./series { Series, Span, parts_per_side }

pub type Verdict =
  | steady
  | changed(Change)
  | too_small(Change)     // It's to be held back.
  | unsettled_past(Size)  // This many of the oldest buckets are no baseline for what followed.

// Says that the verdict's cuts are among the buckets, and leave enough cases on each side.
pub spec fn Verdict.is_sound(self, buckets: [Moments], min_cases: Int) -> Bool {
  match self {
    :steady => true
    :too_small(change) => change.is_inside(buckets.size)
    :changed(change) => change.is_inside(buckets.size)
      and buckets[..change.cut].sum(bucket => bucket.count) >= max(min_cases, 64)
      and buckets[change.cut..].sum(bucket => bucket.count) >= max(min_cases, 64)
    :unsettled_past(end) => 0 < end < buckets.size
      and buckets[end..].sum(bucket => bucket.count) >= minimums_to_keep * min_cases
  }
}

// `buckets` has the moments of each bucket, oldest first. `follows_burst` says that the cases just
// before them were dropped as an unsettled past.
pub fn search(
  buckets: [Moments],
  min_cases: MinCases,
  significance: Significance,
  follows_burst: Bool = false,
) -> Verdict {
  claim result.is_sound(buckets, min_cases)

  series = Series(buckets, min_cases, significance)
  verdict = test_strongest_cut(series, follows_burst)
  if verdict is not :steady or follows_burst { return verdict }

  // What's left of an earlier level can hide a step, or reverse it in a notice, which counts every
  // case. So if there's a step behind it, it's dropped, and the next search finds that step.
  end = leftover_end(series) else return :steady
  if series.cuts[end].newer.count < minimums_to_keep * min_cases { return :steady }
  behind = test_strongest_cut(series.since(end), follows_burst: true)
  if behind is :changed(_) { :unsettled_past(end) } else { :steady }
}

// If the series begins with errors that are unlike those after them, returns where they end. It
// looks at twice the minimum of cases, or a bucket for each part if that's more.
fn leftover_end(series: Series) -> Size? {
  claim if result is some(end) { 0 < end < series.buckets.size }

  var size = 0, count = i128(0)
  for bucket in series.buckets {
    if size >= parts_per_side and count + bucket.count > 2 * series.min_cases { break }
    size += 1
    count += bucket.count
  }

  // The last part of those sets the level, and each bucket that agrees with it adds to it.
  var level = Moments.empty()
  for at, bucket in reverse series.buckets[..size] {
    is_set = at + 1 < size and level.count * parts_per_side >= count
    if is_set and strays_from(bucket, level, series.significance) { return at + 1 }
    level = bucket.plus(level)
  }

  none
}

// Judges the boundary that best divides the buckets.
fn test_strongest_cut(series: Series, follows_burst: Bool) -> Verdict {
  claim result.is_sound(series.buckets, series.min_cases)

  at = series.strongest_cut() else return :steady
  cut = series.cuts[at]

  // A change of less than a thousandth is never reported, but could stay the strongest for long.
  if cut.direction() is :level and is_beyond_spread(cut, series.significance) {
    if test_strongest_cut(series.since(at), follows_burst) is :changed(next) {
      return :changed(next.later_by(at))
    }
  }

  // One wild error on the older side widens the bound. That could hide a change for good, or until
  // the buckets around it are too coarse to show it.
  if cut.has_minimum(series.min_cases) and is_hidden_by_range(cut, series.significance) {
    change = change_behind_wild_error(series, at) else return :steady
    return :changed(change)
  }

  if not is_lasting(series, at) { return :steady }

  // An old burst lifts the older side's mean, and would be reported as a fall that never happened.
  lapse_end = older_level(series, at).last_lapse() else {
    if not outweighs_bursts(series, at) { return :steady }

    // The newer side is the next baseline, where a few errors at the old level could hide a step.
    start = if holds_old_level(series, at) { at + 1 } else { at }
    if not series.cuts[start].has_minimum(series.min_cases) { return :steady }
    return :changed(plausible_cuts(series.cuts, at).moved_to(start))
  }

  // Once the past is dropped, nothing shows that the errors used to have another level.
  if change_behind_burst(series, at) is some(change) { return :changed(change) }

  if cut.newer.count < minimums_to_keep * series.min_cases { return :steady }

  // A second burst may be a daily rush, and dropping each would leave no baseline for a change. So
  // wait until the newer side is much longer than the older.
  if cut.newer.count < 2 * cut.older.count {
    if follows_burst or burst_in(series.since(at), at, Burst.clarity) is not none { return :steady }
  }

  // The minimum may have pushed the cut well past an early burst, and the calm between the two is
  // the next baseline. The bucket after the burst goes too, since it may hold the last of it.
  burst_end =
    series.cuts[..=at].find_max_by(earlier => earlier.strength()) else panic("there's a cut")
  :unsettled_past(min(lapse_end, burst_end + 1))
}

// The past is only dropped in silence once this many times the minimum has followed it. By then, a
// change since the burst has either lasted long enough to be found, or has a baseline of its own.
const minimums_to_keep = 4

// Says that the bucket just after the cut `at` still has some errors at the older level.
fn holds_old_level(series: Series, at: Size) -> Bool {
  require at < series.buckets.size

  (older, bucket, newer) = (series.cuts[at].older, series.buckets[at], series.cuts[at + 1].newer)
  strays_from(bucket, newer, series.significance)
    and (bucket.mean > newer.mean) == (older.mean > newer.mean)
}

// Searches again, leaving out the buckets around the highest error before the cut `at`.
fn change_behind_wild_error(series: Series, at: Size) -> Change? {
  require at < series.cuts.size

  wildest = try series.buckets[..at].find_max_by(bucket => bucket.highest)

  // It may be one of a few in a row, so its neighbors on the older side count as the burst too.
  burst = Span { start: wildest, end: wildest + 1 }.with_neighbors(at)
  change_in_calm(series, series.without(burst), burst)
}

// Searches again, leaving out the buckets from where the past was disturbed up to the cut `at`.
fn change_behind_burst(series: Series, at: Size) -> Change? {
  require at < series.cuts.size

  burst = Span { start: try series.before(at).strongest_cut(), end: at }
  left_out = burst.with_neighbors(series.buckets.size)
  if left_out.start < parts_per_side { return none }
  change_in_calm(series, series.without(left_out), burst)
}

// Searches `calm`, which is the series without the burst, and places what it finds in the series.
fn change_in_calm(series: Series, calm: Series, burst: Span) -> Change? {
  require calm.cuts.size == series.cuts.size
  require burst.start < series.cuts.size and burst.end < series.cuts.size

  found = try calm.strongest_cut()
  if not is_lasting(calm, found) { return none }
  older = older_level(calm, found)
  if not older.has_bucket_for_each_part() or older.last_lapse() is not none { return none }
  if not outweighs_bursts(calm, found) { return none }

  // A notice counts every case. The burst goes on its older side, unless that reverses the change.
  at = try [max(found, burst.end), min(found, burst.start)].first_where(choice => {
    cut = series.cuts[choice]
    cut.has_minimum(series.min_cases) and cut.direction() == calm.cuts[found].direction()
  })

  plausible_cuts(calm.cuts, found).moved_to(at)
}

// Says that the gap at the cut `at` is more than bursts can account for. The bound doesn't show
// that, since it takes the cases to be independent, and a burst's cases come together.
fn outweighs_bursts(series: Series, at: Size) -> Bool {
  require at < series.cuts.size

  if older_level(series, at).may_be_two_bursts(series.min_cases) { return false }

  clearest = worst_burst(series, at, Burst.clarity) else return true
  calm = series.without(clearest.span.with_neighbors(series.buckets.size))
  cut = calm.cuts[at]
  if cut.direction() != series.cuts[at].direction() { return false }
  if not is_clear(cut, series.significance) { return false }

  // If there's another, bursts may recur, and the older buckets may be too coarse to show them all.
  // The first may have drawn the cut off a step, and what lies between the two isn't another.
  // The clearest won't do as their measure, since it may be a short rush, or part of a long one.
  step = calm.strongest_cut() else at
  largest = worst_burst(calm, step, Burst.excess) else return true
  if cut.gap() * cut.effective_count() > bursts_to_outweigh * largest.excess() { return true }

  // A short side may never outweigh them. But a gap that they opened would leave some bucket at
  // the other side's level.
  older_level(calm, at).is_kept_by_every_bucket()
    and newer_level(calm, at).is_kept_by_every_bucket()
}

// If a day with up to two bursts repeats, then wherever it's cut, neither side is more than two
// from its fair share. The burst that's left out adds one.
const bursts_to_outweigh = 3.0

// `contrast` has the burst's errors as newer, and the rest of their side as older.
data Burst { span: Span, contrast: Cut }

// Returns how much the burst adds to its side's total error, or takes from it.
fn Burst.excess(self) -> F64 { @contrast.gap() * F64(@contrast.newer.count) }

// Returns how much the burst stands out from the rest of its side.
fn Burst.clarity(self) -> F64 { @contrast.strength() }

// Finds the burst that ranks highest, on either side of the cut `at`.
fn worst_burst(series: Series, at: Size, rank: fn(Burst) -> F64) -> Burst? {
  require at < series.cuts.size

  older = burst_in(series.before(at), 0, rank)
  newer = burst_in(series.since(at), at, rank)
  [older, newer].filter_map(burst => burst).max_by(rank)
}

// A burst needs only this share of the strength that a change does, since taking noise for one only
// puts a notice off.
const burst_share = 0.64

// Finds the burst that ranks highest in a side that begins at the cut `first` of its series. It
// tries each run of buckets that a burst of half the minimum could reach.
fn burst_in(side: Series, first: Size, rank: fn(Burst) -> F64) -> Burst? {
  (buckets, cuts) = (side.buckets[..], side.cuts[..])
  needed = burst_share * chance_strength(cuts[0].newer, side.significance)
  var worst: Burst? = none
  for start in 0..buckets.size {
    if buckets[start].count == 0 { continue }

    var run = Moments.empty()
    for end in start + 1..=buckets.size {
      if run.count - buckets[start].count > side.min_cases / 2 { break }
      run = run.plus(buckets[end - 1])
      rest = cuts[start].older.plus(cuts[end].newer)

      // A run that's most of its side is the level, and it's the rest that stands out.
      if run.count > rest.count { break }
      span = Span { start: first + start, end: first + end }
      burst = Burst { span, contrast: Cut { older: rest, newer: run } }
      if burst.clarity() <= needed or burst.contrast.direction() is :level { continue }
      if worst is some(earlier) and rank(earlier) >= rank(burst) { continue }
      worst = burst
    }
  }

  worst
}
