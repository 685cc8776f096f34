// Decides whether the older and newer parts of a window differ clearly and lastingly.

must only panic explicitly

import ./bound { Significance, is_beyond_spread, is_hidden_by_range, strays_from }
import ./bursts { has_burst_since, outweighs_bursts }
import ./calm { change_behind_burst, change_behind_wild_error }
import ./change { Change, plausible_cuts }
import ./cut { MinCases }
import ./levels { is_lasting, older_level }
import ./moments { Moments }
import ./series { Series, parts_per_side }

pub type Verdict =
  | steady
  | changed(Change)
  | too_small(Change)     // It's to be held back.
  | unsettled_past(Size)  // This many of the oldest buckets are no baseline for what followed.

// Says that the verdict's cuts are among the buckets, and leave enough cases on each side.
pub spec fn Verdict.is_sound(self, buckets: [Moments], min_cases: Int) -> Bool {
  match self {
    :steady => true
    :too_small(change) => change.is_inside(buckets.size)
    :changed(change) => change.is_inside(buckets.size)
      and buckets[..change.cut].sum(bucket => bucket.count) >= max(min_cases, 64)
      and buckets[change.cut..].sum(bucket => bucket.count) >= max(min_cases, 64)
    :unsettled_past(end) => 0 < end < buckets.size
      and buckets[end..].sum(bucket => bucket.count) >= minimums_to_keep * min_cases
  }
}

// `buckets` has the moments of each bucket, oldest first. `follows_burst` says that the cases just
// before them were dropped as an unsettled past.
pub fn search(
  buckets: [Moments],
  min_cases: MinCases,
  significance: Significance,
  follows_burst: Bool = false,
) -> Verdict {
  claim result.is_sound(buckets, min_cases)

  series = Series(buckets, min_cases, significance)
  verdict = test_strongest_cut(series, follows_burst)
  if verdict is not :steady or follows_burst { return verdict }

  // What's left of an earlier level can hide a step, or reverse it in a notice, which counts every
  // case. So if there's a step behind it, it's dropped, and the next search finds that step.
  end = leftover_end(series) else return :steady
  if series.cuts[end].newer.count < minimums_to_keep * min_cases { return :steady }
  behind = test_strongest_cut(series.since(end), follows_burst: true)
  if behind is :changed(_) { :unsettled_past(end) } else { :steady }
}

// If the series begins with errors that are unlike those after them, returns where they end. It
// looks at twice the minimum of cases, or a bucket for each part if that's more.
fn leftover_end(series: Series) -> Size? {
  claim if result is some(end) { 0 < end < series.buckets.size }

  var size = 0, count = i128(0)
  for bucket in series.buckets {
    if size >= parts_per_side and count + bucket.count > 2 * series.min_cases { break }
    size += 1
    count += bucket.count
  }

  // The last part of those sets the level, and each bucket that agrees with it adds to it.
  var level = Moments.empty()
  for at, bucket in reverse series.buckets[..size] {
    is_set = at + 1 < size and level.count * parts_per_side >= count
    if is_set and strays_from(bucket, level, series.significance) { return at + 1 }
    level = bucket.plus(level)
  }

  none
}

// Judges the boundary that best divides the buckets.
fn test_strongest_cut(series: Series, follows_burst: Bool) -> Verdict {
  claim result.is_sound(series.buckets, series.min_cases)

  at = series.strongest_cut() else return :steady
  cut = series.cuts[at]

  // A change of less than a thousandth is never reported, but could stay the strongest for long.
  if cut.direction() is :level and is_beyond_spread(cut, series.significance) {
    if test_strongest_cut(series.since(at), follows_burst) is :changed(next) {
      return :changed(next.later_by(at))
    }
  }

  // One wild error on the older side widens the bound. That could hide a change for good, or until
  // the buckets around it are too coarse to show it.
  if cut.has_minimum(series.min_cases) and is_hidden_by_range(cut, series.significance) {
    change = change_behind_wild_error(series, at) else return :steady
    return :changed(change)
  }

  if not is_lasting(series, at) { return :steady }

  // An old burst lifts the older side's mean, and would be reported as a fall that never happened.
  lapse_end = older_level(series, at).last_lapse() else {
    if not outweighs_bursts(series, at) { return :steady }

    // The newer side is the next baseline, where a few errors at the old level could hide a step.
    start = if holds_old_level(series, at) { at + 1 } else { at }
    if not series.cuts[start].has_minimum(series.min_cases) { return :steady }
    return :changed(plausible_cuts(series.cuts, at).moved_to(start))
  }

  // Once the past is dropped, nothing shows that the errors used to have another level.
  if change_behind_burst(series, at) is some(change) { return :changed(change) }

  if cut.newer.count < minimums_to_keep * series.min_cases { return :steady }

  // A second burst may be a daily rush, and dropping each would leave no baseline for a change. So
  // wait until the newer side is much longer than the older.
  if cut.newer.count < 2 * cut.older.count {
    if follows_burst or has_burst_since(series, at) { return :steady }
  }

  // The minimum may have pushed the cut well past an early burst, and the calm between the two is
  // the next baseline. The bucket after the burst goes too, since it may hold the last of it.
  burst_end =
    series.cuts[..=at].find_max_by(earlier => earlier.strength()) else panic("there's a cut")
  :unsettled_past(min(lapse_end, burst_end + 1))
}

// The past is only dropped in silence once this many times the minimum has followed it. By then, a
// change since the burst has either lasted long enough to be found, or has a baseline of its own.
const minimums_to_keep = 4

// Says that the bucket just after the cut `at` still has some errors at the older level.
fn holds_old_level(series: Series, at: Size) -> Bool {
  require at < series.buckets.size

  (older, bucket, newer) = (series.cuts[at].older, series.buckets[at], series.cuts[at + 1].newer)
  strays_from(bucket, newer, series.significance)
    and (bucket.mean > newer.mean) == (older.mean > newer.mean)
}
