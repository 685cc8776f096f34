// Searches a window in which a change is being held back, because it's too small to show.

must only panic explicitly

import ./bound { Significance }
import ./change { Change }
import ./cut { Cut, MinCases }
import ./moments { Moments }
import ./places { Places, step_of }
import ./search { Verdict, search }

// The held change would be the strongest cut for a long time, and then be taken for a burst once
// its older side had few buckets. So only the cases since it are searched.
pub fn search_since(
  held: Change,
  buckets: [Moments],
  min_cases: MinCases,
  significance: Significance,
  follows_silent_drop: Bool,
  places: Places,
) -> Verdict {
  require held.is_inside(buckets.size)
  claim result.is_sound(buckets, min_cases)

  verdict = search(buckets[held.cut..], min_cases, significance, follows_silent_drop)
  if verdict is :changed(next) { return :changed(next.later_by(held.cut)) }

  // The bucket before the cut may hold the first of the newer errors, and they may be all that
  // makes the older side round as the newer does.
  for at in [held.cut, held.cut - 1] {
    if has_come_to_show(buckets, at, min_cases, places) { return :changed(held.moved_to(at)) }
  }

  :unsettled_past(count) = verdict else return :steady

  // That past may be the last of the held change, or another that's as small. Unless it shows in
  // the older side's mean, it's passed over too, and the baseline stays.
  end = held.cut + count
  is_alike = shown(total(buckets[..held.cut]), places) == shown(total(buckets[..end]), places)
  if is_alike { :too_small(held.moved_to(end)) } else { :unsettled_past(end) }
}

// Says that the means on the two sides of the cut `at` now round apart, and that it isn't the work
// of a burst, or of a later change that's about to get its own notice.
fn has_come_to_show(buckets: [Moments], at: Size, min_cases: MinCases, places: Places) -> Bool {
  require at <= buckets.size

  cut = Cut { older: total(buckets[..at]), newer: total(buckets[at..]) }
  (before, after) = (shown(cut.older, places), shown(cut.newer, places))
  if before == after or cut.direction() is :level or not cut.has_minimum(min_cases) { return false }

  // A burst is a small part of its side, and a later change is found before it nears the start.
  sign = if after > before { 1.0 } else { -1.0 }
  is_mostly(buckets[..at], cut.older.count, bucket => sign * shown(bucket, places) < sign * after)
    and is_mostly(
      buckets[at..],
      cut.newer.count / 2,
      bucket => sign * shown(bucket, places) > sign * before,
    )
}

// Says that most of the first `count` cases are in buckets that pass the test.
fn is_mostly(buckets: [Moments], count: Size, passes: fn(Moments) -> Bool) -> Bool {
  var seen = 0, passed = 0
  for bucket in buckets {
    if seen >= count { break }
    seen += bucket.count
    if passes(bucket) { passed += bucket.count }
  }

  passed > seen / 2
}

// Returns the mean as a notice would show it, in units of the last place.
fn shown(errors: Moments, places: Places) -> F64 { (errors.mean / F64(step_of(places))).round() }

fn total(buckets: [Moments]) -> Moments {
  claim result.count == buckets.sum(bucket => bucket.count)

  var all = Moments.empty()
  for bucket in buckets { all = all.plus(bucket) }
  all
}
