// Repeats a day that has one or two short rushes, with and without a change amid them.

import random
import ../src/cut { MinCases }
import ./helpers { BurstError, BurstLength, Run, Seed, notices_for, repeated, scaled_days }

type RushLength = Size where 1 <= it <= 150
type Interval = Size where it <= 1500
type DailyCalm = Size where 700 <= it <= 1500

const two_rushes: List<Run> = [(700, 2.0), (100, 20.0), (200, 2.0), (60, 20.0)]

// Draws a day with two rushes. Long rushes with a short calm between them are the hardest to tell
// from a change, so those are the likeliest.
fn day_with_two_rushes(edit rng: random.Rng, min_cases: MinCases) -> List<Run> {
  (calm, longest) = (F64(rng.below(10)), min_cases / 2)
  lunch = F64(rng.below(61))
  dinner = if rng.chance(0.5) { lunch } else { F64(rng.below(61)) }
  [
    (min_cases + rng.below(1500), calm),
    (longest - rng.below(1 + rng.below(longest)), lunch),
    (min_cases + rng.below(1 + rng.below(min_cases)), calm),
    (longest - rng.below(1 + rng.below(longest)), dinner),
    (rng.below(2) * rng.below(1500), calm),
  ]
}

test "the same rush every day is no change" {
  (calm, rush) = each((450, (50, 16.0)), (900, (20, 32.0)), (900, (100, 16.0)), (200, (100, 16.0)))
  expect notices_for(repeated([(calm, 4.0), rush], 30)) == []
}

test "no day is a change if it's repeated, and its rush is at most half the minimum" (
  length: RushLength,
  rush: BurstError,
  calm: BurstError,
  morning: Interval,
  evening: Interval,
) {
  day: List<Run> = [(morning, F64(calm)), (length, F64(rush)), (evening, F64(calm))]
  expect notices_for(repeated(day, 12), min_cases: 2 * length) == []
}

test "the longest rush is no change, however soon it comes back and wherever the day starts" {
  (calm, rush, quarters) = (each(0..40) * 13, each(0.0, 10.5, 60.0), each(0..=4))
  morning = calm * quarters / 4
  expect notices_for(repeated([(morning, 4.5), (100, rush), (calm - morning, 4.5)], 8)) == []
}

test "a lunch rush and a dinner rush every day are no change" {
  set_time_limit(120s)
  expect notices_for(repeated(two_rushes, 365)) == []
}

test "two rushes that reach every bucket of a short side aren't a level" {
  // They'd be the older side of a fall, and then the newer side of a rise.
  expect notices_for(repeated([(728, 4.0), (62, 11.0), (200, 4.0), (100, 11.0), (1497, 4.0)], 4))
    == []
  expect notices_for(repeated([(202, 0.5), (13, 27.0), (31, 0.5), (13, 27.0)], 30), 31) == []
}

test "no day with two short rushes is a change, however often it's repeated" (seed: Seed) {
  set_time_limit(120s)
  var rng = random.new(seed)
  min_cases = each(200, 2 + rng.below(300))
  expect notices_for(repeated(day_with_two_rushes(edit rng, min_cases), 40), min_cases) == []
}

test "two short rushes aren't taken for one level in the first days" (seed: Seed) {
  set_time_limit(120s)
  var rng = random.new(seed)
  for _ in 0..10 {
    min_cases = 2 + rng.below(1 + rng.below(300))
    expect notices_for(repeated(day_with_two_rushes(edit rng, min_cases), 3), min_cases) == []
  }
}

test "a doubling amid daily rushes is reported once" {
  before = repeated([(900, 4.0), (100, 16.0)], 20)
  after = repeated([(900, 8.0), (100, 32.0)], 20)
  [notice] = notices_for(before + after) else panic("one notice")
  expect notice.change > 0 and notice.after.last_case > 20_000
}

test "a doubling amid two daily rushes is a rise, and no fall follows it" {
  notices = notices_for(scaled_days(two_rushes, 40, 21_200, 2.0))
  expect not notices.is_empty()
  expect notices.all(notice => notice.change > 0 and notice.after.last_case > 21_200)
}

test "a halving amid two daily rushes is one fall" {
  [notice] = notices_for(scaled_days(two_rushes, 40, 21_200, 0.5)) else panic("one notice")
  expect notice.change < 0 and notice.after.last_case > 21_200
}

test "a change in the middle of a long day with a heavy rush isn't lost" {
  (calm, rush, start, factor) = each(
    (877, (72, 57.0), 19_744, 2.0),
    (1521, (47, 57.6), 24_087, 2.0),
    (846, (95, 46.2), 13_055, 0.5),
  )

  notices = notices_for(scaled_days([(calm, 4.0), rush], 30, start, factor))
  expect not notices.is_empty() and notices.all(notice => (notice.change > 0) == (factor > 1.0))
}

test "an extra rush in one quarter of a long baseline doesn't cost that baseline" {
  [notice] =
    notices_for(scaled_days([(700, 4.0), (96, 58.0)], 28, 11_940, 2.0)) else panic("one notice")
  expect notice.change > 0 and notice.before.first_case == 0
}

test "a halving or doubling is reported at any time of day, against a baseline of many days" (
  calm: DailyCalm,
  length: BurstLength,
  rush: BurstError,
  hour: Interval,
  is_rise: Bool,
) {
  day = calm + length
  start = 15 * day + hour
  factor = if is_rise { 2.0 } else { 0.5 }
  notices = notices_for(scaled_days([(calm, 4.0), (length, F64(rush))], 28, start, factor))

  // One drop may come before the rush is seen to recur. After eight days each quarter has its share
  // of rushes, and the past no longer looks unsettled.
  expect not notices.is_empty() and notices[0].before.first_case < 8 * day
  expect notices.all(notice => notice.after.last_case >= start and (notice.change > 0) == is_rise)
}
