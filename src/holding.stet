// Decides what to do with a window, and holds back a change that's too small to show.
//
// The window remembers a held change, and keeps the cases on both sides of it. The hold ends when a
// later change is reported or held, when the held one comes to show, or when a past is dropped.

must only panic explicitly

import ./bucket { Bucket, means_differ, round_apart }
import ./change { Change }
import ./cut { Cut }
import ./moments { Moments }
import ./places { Places, step_of }
import ./search { Verdict, search }
import ./settings { Settings }

pub type Action =
  | wait
  | report(Change)
  | hold(Change)           // It takes the place of any change that's held already.
  | drop_in_silence(Size)  // This many of the oldest buckets go.

pub fn next_action(
  buckets: [Bucket],
  held: Change?,
  follows_silent_drop: Bool,
  settings: Settings,
) -> Action {
  require if held is some(change) { change.is_inside(buckets.size) }
  proved require every bucket in buckets { bucket.moments.count == bucket.tally.scored }
  claim if result is :report(found) {
    found.is_inside(buckets.size)
      and buckets[..found.cut].sum(bucket => bucket.tally.scored) >= max(settings.min_cases, 64)
      and buckets[found.cut..].sum(bucket => bucket.tally.scored) >= max(settings.min_cases, 64)
      and round_apart(buckets[..found.cut], buckets[found.cut..], settings.decimal_places)
  }

  claim if result is :hold(found) { found.is_inside(buckets.size) }
  claim if result is :drop_in_silence(end) {
    0 < end < buckets.size
      and buckets[end..].sum(bucket => bucket.tally.scored) >= 4 * settings.min_cases
  }

  verdict = match held {
    some(change) => search_since(change, buckets, follows_silent_drop, settings)
    none =>
      search(moments_of(buckets), settings.min_cases, settings.significance, follows_silent_drop)
  }

  prove every at in 0..=buckets.size {
    moments_of(buckets)[..at].sum(errors => errors.count)
        == buckets[..at].sum(bucket => bucket.tally.scored)
      and moments_of(buckets)[at..].sum(errors => errors.count)
        == buckets[at..].sum(bucket => bucket.tally.scored)
  }

  places = settings.decimal_places
  match verdict {
    :steady => :wait
    :changed(found) => {
      // This takes the exact means, since with huge errors, the search's floats can show a gap that
      // those don't.
      shows = means_differ(buckets[..found.cut], buckets[found.cut..], places)
      if shows { :report(found) } else { :hold(found) }
    }
    :unsettled_past(end) => match held {
      some(change) if can_move_cut(buckets, change.cut, end, places) => :hold(change.moved_to(end))
      else => :drop_in_silence(end)
    }
  }
}

// An unsettled past just after a held change may be the last of that change, or another that's as
// small. If it leaves the older side's rounded mean as it was, the held cut can move to its `end`.
// Then it's left out of the search as a drop would leave it, and the baseline stays.
fn can_move_cut(buckets: [Bucket], cut: Size, end: Size, places: Places) -> Bool {
  require cut <= buckets.size and end <= buckets.size

  shown(total(buckets[..cut]), places) == shown(total(buckets[..end]), places)
}

// The held change would be the strongest cut for a long time, and then be taken for a burst once
// its older side had few buckets. So only the cases since it are searched.
fn search_since(
  held: Change,
  buckets: [Bucket],
  follows_silent_drop: Bool,
  settings: Settings,
) -> Verdict {
  require held.is_inside(buckets.size)
  claim result.is_sound(moments_of(buckets), settings.min_cases)

  newer = moments_of(buckets[held.cut..])
  verdict = search(newer, settings.min_cases, settings.significance, follows_silent_drop)
  if verdict is :changed(next) { return :changed(next.later_by(held.cut)) }

  // The bucket before the cut may hold the first of the newer errors, and they may be all that
  // makes the older side round as the newer does.
  for at in [held.cut, held.cut - 1] {
    if has_come_to_show(buckets, at, settings) { return :changed(held.moved_to(at)) }
  }

  if verdict is :unsettled_past(count) { :unsettled_past(held.cut + count) } else { :steady }
}

// Says that the means on the two sides of the cut `at` now round apart, and that it isn't the work
// of a burst, or of a later change that's about to get its own notice.
fn has_come_to_show(buckets: [Bucket], at: Size, settings: Settings) -> Bool {
  require at <= buckets.size

  places = settings.decimal_places
  cut = Cut { older: total(buckets[..at]), newer: total(buckets[at..]) }
  (before, after) = (shown(cut.older, places), shown(cut.newer, places))
  if before == after or cut.direction() is :level { return false }
  if not cut.has_minimum(settings.min_cases) { return false }

  // A burst is a small part of its side, and a later change is found before it nears the start.
  sign = if after > before { 1.0 } else { -1.0 }
  is_mostly(buckets[..at], cut.older.count, errors => sign * shown(errors, places) < sign * after)
    and is_mostly(
      buckets[at..],
      cut.newer.count / 2,
      errors => sign * shown(errors, places) > sign * before,
    )
}

// Says that most of the first `count` cases are in buckets whose errors pass the test.
fn is_mostly(buckets: [Bucket], count: Size, passes: fn(Moments) -> Bool) -> Bool {
  var seen = 0, passed = 0
  for bucket in buckets {
    if seen >= count { break }
    seen += bucket.moments.count
    if passes(bucket.moments) { passed += bucket.moments.count }
  }

  passed > seen / 2
}

// Returns the mean as a notice would show it, in units of the last place.
fn shown(errors: Moments, places: Places) -> F64 { (errors.mean / F64(step_of(places))).round() }

fn moments_of(buckets: [Bucket]) -> List<Moments> { buckets.map(bucket => bucket.moments) }

fn total(buckets: [Bucket]) -> Moments {
  claim result.count == buckets.sum(bucket => bucket.moments.count)

  var all = Moments.empty()
  for bucket in buckets { all = all.plus(bucket.moments) }
  all
}
