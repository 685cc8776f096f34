// Reports a step from one level to another, whatever steps came before it.

import ./helpers { Told, feed, feed_runs, holds_start, means, new_detector, notices_for }

type LevelInThousandths = Size where it <= 60_000
type StepSize = Size where 2 <= it <= 2000
type Minimum = Size where 64 <= it <= 300
type Extra = Size where it <= 1000

test "a rise and a later recovery are each reported once" {
  var detector = new_detector()
  expect feed(edit detector, 1600, [("city", 2.0)]) == Told {}
  expect feed(edit detector, 1600, [("city", 5.0)]).overall.map(notice => notice.within) == [3]
  expect feed(edit detector, 1600, [("city", 2.0)]).overall.map(notice => notice.within) == [-3]
}

test "64 cases on each side are enough under a small minimum" {
  notices = notices_for([(64, 2.0), (1000, 6.0)], 10)
  expect notices.map(notice => (notice.change, notice.after.last_case)) == [(4, 127)]
}

test "a bucket with both levels goes with a fall's older side, and leaves a clean baseline" {
  var detector = new_detector()
  told = feed_runs(edit detector, [(1000, 60.0), (600, 2.0), (1000, 3.0)])
  [fall, rise] = told.overall else panic("two notices")
  expect fall.after.last_case == 1215 and means(fall) == (59.54, 2, -57.54)
  expect (fall.before.first_case, fall.before.last_case) == (0, 1007)
  expect rise.after.last_case == 1807 and means(rise) == (2, 3, 1)
  expect (rise.before.scored, rise.after.scored) == (592, 208)
  expect (rise.earliest_start, rise.latest_start) == (1584, 1615)
  expect detector.last_silent_drop() is none
}

test "a rise soon after a large fall is reported, wherever in a bucket the fall came" {
  lead = each(992..=1007)
  (old_level, calm, new_level) =
    each((60.0, 600, 3.0), (60.0, 400, 4.0), (60.0, 2000, 2.1), (6.0, 1000, 2.01))
  [fall, rise] =
    notices_for([(lead, old_level), (calm, 2.0), (20_000, new_level)]) else panic("two notices")
  expect fall.change < 0 and rise.change > 0
  expect holds_start(rise, lead + calm) and rise.after.last_case < lead + calm + 1000
}

test "a step after twice the minimum of steady cases is reported, whatever level came before" (
  min_cases: Minimum,
  old_level: LevelInThousandths,
  size: StepSize,
  extra_lead: Extra,
  extra_calm: Extra,
  is_rise: Bool,
) {
  // The first level may be too short to get a notice of its own.
  (lead, calm) = (each(1, min_cases) + extra_lead, 2 * min_cases + extra_calm)
  new_level = 2.0 + F64(if is_rise { size } else { -size }) / 1000.0
  first_level = each(F64(old_level) / 1000.0, 60.0)
  notices = notices_for([(lead, first_level), (calm, 2.0), (5 * min_cases, new_level)], min_cases)
  [notice] = notices.filter(one => one.latest_start >= lead + calm) else panic("one notice")
  expect (notice.change > 0) == is_rise and holds_start(notice, lead + calm) and notices.size <= 2
}

test "a step is reported even if the notice of the one before comes after it has begun" {
  [first, second] = notices_for([(70, 0.0), (130, 2.0), (325, 2.591)], 65) else panic("two notices")
  expect holds_start(first, 70) and first.after.last_case > 200 and holds_start(second, 200)
}
