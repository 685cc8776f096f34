// Decides whether the older and newer parts of a window differ clearly and lastingly. This module
// has the order of the decisions, and those that it imports do the measuring.

must only panic explicitly

import ./bound { Significance, is_beyond_spread, is_hidden_by_range, strays_from }
import ./bursts { has_burst_since, outweighs_bursts }
import ./calm { change_behind_burst, change_behind_wild_error }
import ./change { Change, plausible_cuts }
import ./cut { MinCases }
import ./levels { is_lasting, older_level }
import ./moments { Moments }
import ./series { Series, parts_per_side }

pub type Verdict =
  | steady
  | changed(Change)
  | unsettled_past(Size)  // This many of the oldest buckets are no baseline for what followed.

// Says that the verdict's cuts are among the buckets, and leave enough cases on each side.
pub spec fn Verdict.is_sound(self, buckets: [Moments], min_cases: Int) -> Bool {
  match self {
    :steady => true
    :changed(change) => change.is_inside(buckets.size)
      and buckets[..change.cut].sum(bucket => bucket.count) >= max(min_cases, 64)
      and buckets[change.cut..].sum(bucket => bucket.count) >= max(min_cases, 64)
    :unsettled_past(end) => 0 < end < buckets.size
      and buckets[end..].sum(bucket => bucket.count) >= minimums_to_keep * min_cases
  }
}

// `buckets` has the moments of each bucket, oldest first. `follows_silent_drop` says that the
// latest cases to leave the window went with no notice, whether for a burst or as a leftover.
pub fn search(
  take buckets: List<Moments>,
  min_cases: MinCases,
  significance: Significance,
  follows_silent_drop: Bool = false,
) -> Verdict {
  claim result.is_sound(buckets, min_cases)

  series = Series(buckets, min_cases, significance)
  verdict = judge_strongest_cut(series, follows_silent_drop)
  if verdict is :steady and not follows_silent_drop { judge_leftover(series) } else { verdict }
}

// Judges the boundary that best divides the buckets. The first step that applies decides.
fn judge_strongest_cut(series: Series, follows_silent_drop: Bool) -> Verdict {
  claim result.is_sound(series.buckets, series.min_cases)

  at = series.strongest_cut() else return :steady

  // 1. The gap is too faint ever to report, and there's a change after it.
  if change_after_faint_step(series, at) is some(change) { return :changed(change) }

  // 2. The gap would be clear but for a wild error, so the calm around that decides.
  if may_be_hidden_by_wild_error(series, at) {
    return changed_or_steady(change_behind_wild_error(series, at))
  }

  // 3. The gap isn't clear, or the newer side hasn't lasted.
  if not is_lasting(series, at) { return :steady }

  // 4. The older side kept its level too, so the gap is a step, unless bursts can account for it.
  lapse_end =
    older_level(series, at).last_lapse() else return changed_or_steady(step_at(series, at))

  // 5. It didn't, and an old burst that lifts its mean would be reported as a fall that never
  // happened. But there may be a real change too, which nothing would show once the past is gone.
  if change_behind_burst(series, at) is some(change) { return :changed(change) }

  // 6. There's only the burst, which is dropped once enough has followed it.
  if not may_drop_burst(series, at, follows_silent_drop) { return :steady }
  :unsettled_past(min(lapse_end, end_of_burst(series, at)))
}

fn changed_or_steady(found: Change?) -> Verdict {
  if found is some(change) { :changed(change) } else { :steady }
}

// A step of less than a thousandth could stay the strongest cut for long, so the cases since it are
// searched too. Unlike a held change, it needn't be remembered. Its gap never counts as clear, so
// nothing is ever dropped for it, and each search finds it again for as long as it's in the way.
fn change_after_faint_step(series: Series, at: Size) -> Change? {
  require at < series.cuts.size

  cut = series.cuts[at]
  if cut.direction() is not :level or not is_beyond_spread(cut, series.significance) { return none }
  change_since(series, at)
}

// Finds a change among the buckets from the cut `start` on, as if those before had been dropped.
fn change_since(series: Series, start: Size) -> Change? {
  require start < series.cuts.size
  claim if result is some(change) {
    Verdict.changed(change).is_sound(series.buckets, series.min_cases)
  }

  :changed(change) =
    judge_strongest_cut(series.since(start), follows_silent_drop: true) else return none
  change.later_by(start)
}

// One wild error on the older side widens the bound. That could hide a change for good, or until
// the buckets around it are too coarse to show it.
fn may_be_hidden_by_wild_error(series: Series, at: Size) -> Bool {
  require at < series.cuts.size

  cut = series.cuts[at]
  cut.has_minimum(series.min_cases) and is_hidden_by_range(cut, series.significance)
}

// Returns the step at the cut `at`, if it outweighs any bursts and leaves each side the minimum.
fn step_at(series: Series, at: Size) -> Change? {
  require at < series.buckets.size

  if not outweighs_bursts(series, at) { return none }

  // The newer side is the next baseline, where a few errors at the old level could hide a step.
  start = if holds_old_level(series, at) { at + 1 } else { at }
  if not series.cuts[start].has_minimum(series.min_cases) { return none }
  plausible_cuts(series.cuts, at).moved_to(start)
}

// Says that the bucket just after the cut `at` still has some errors at the older level.
fn holds_old_level(series: Series, at: Size) -> Bool {
  require at < series.buckets.size

  (older, bucket, newer) = (series.cuts[at].older, series.buckets[at], series.cuts[at + 1].newer)
  strays_from(bucket, newer, series.significance)
    and (bucket.mean > newer.mean) == (older.mean > newer.mean)
}

// The past is only dropped in silence once this many times the minimum has followed it. By then, a
// change since the burst has either lasted long enough to be found, or has a baseline of its own.
const minimums_to_keep = 4

fn has_enough_since(series: Series, at: Size) -> Bool {
  require at < series.cuts.size

  series.cuts[at].newer.count >= minimums_to_keep * series.min_cases
}

// Says that enough has followed the burst before the cut `at` for it to be dropped.
fn may_drop_burst(series: Series, at: Size, follows_silent_drop: Bool) -> Bool {
  require at < series.cuts.size

  if not has_enough_since(series, at) { return false }

  // A second burst may be a daily rush, and dropping each would leave no baseline for a change. So
  // if there may be another, wait until the newer side is much longer than the older.
  cut = series.cuts[at]
  cut.newer.count >= 2 * cut.older.count or not (follows_silent_drop or has_burst_since(series, at))
}

// The minimum may have pushed the cut `at` well past an early burst, and the calm between the two
// is the next baseline. The bucket after the burst goes too, since it may hold the last of it.
fn end_of_burst(series: Series, at: Size) -> Size {
  require at < series.cuts.size

  strongest = series.cuts[..=at].find_max_by(cut => cut.strength()) else panic("there's a cut")
  strongest + 1
}

// What's left of an earlier level can hide a step, or reverse it in a notice, which counts every
// case. So if there's a step behind it, it's dropped, and the next search finds that step.
fn judge_leftover(series: Series) -> Verdict {
  claim result.is_sound(series.buckets, series.min_cases)

  end = leftover_end(series) else return :steady
  hides_step = has_enough_since(series, end) and change_since(series, end) is not none
  if hides_step { :unsettled_past(end) } else { :steady }
}

// If the series begins with errors that are unlike those after them, returns where they end. It
// looks at twice the minimum of cases, or a bucket for each part if that's more.
fn leftover_end(series: Series) -> Size? {
  claim if result is some(end) { 0 < end < series.buckets.size }

  var size = 0, count = i128(0)
  for bucket in series.buckets {
    if size >= parts_per_side and count + bucket.count > 2 * series.min_cases { break }
    size += 1
    count += bucket.count
  }

  // The last part of those sets the level, and each bucket that agrees with it adds to it.
  var level = Moments.empty()
  for at, bucket in reverse series.buckets[..size] {
    is_set = at + 1 < size and level.count * parts_per_side >= count
    if is_set and strays_from(bucket, level, series.significance) { return at + 1 }
    level = bucket.plus(level)
  }

  none
}
