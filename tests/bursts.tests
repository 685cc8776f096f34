// Tells bursts and wild outcomes from changes, and finds the changes that come near them.

import ../src/notice { Notice }
import ./helpers { BurstError, BurstLength, Told, feed, new_detector, notices_for }

type Baseline = Size where 800 <= it <= 3000
type Pause = Size where it <= 1200
type ShortBaseline = Size where 400 <= it <= 600
type Position = Size where it <= 1200
type Lead = Size where it <= 200
type Calm = Size where 340 <= it <= 500

fn has_64_on_each_side(notice: Notice) -> Bool {
  notice.before.scored >= 64 and notice.after.scored >= 64
}

test "a burst with no change after it is never reported" (
  baseline: Baseline,
  length: BurstLength,
  burst: BurstError,
) {
  expect notices_for([(baseline, 2.0), (length, F64(burst)), (5000, 2.0)]) == []
}

test "a burst that straddles two buckets is no change under a small minimum" {
  expect notices_for([(426, 2.0), (12, 20.0), (2000, 2.0)], min_cases: 26) == []
}

test "a burst is never reported if the minimum is twice its length, wherever it falls" {
  (length, lead, burst) = (each(1..=40), each(400..416), each(0.0, 20.0))
  expect notices_for([(lead, 2.0), (length, burst), (600, 2.0)], min_cases: 2 * length) == []
}

test "a burst is still no change if outcomes then stop for a while" {
  var detector = new_detector()
  expect feed(edit detector, 400, [("city", 2.0)]) == Told {}
  expect feed(edit detector, 96, [("city", 60.0)]) == Told {}
  expect feed(edit detector, 175, [("city", 2.0)]) == Told {}
  expect feed(edit detector, 26_000, [("city", none)]) == Told {}
  expect feed(edit detector, 4000, [("city", 2.0)]) == Told {}
}

test "dropping a burst doesn't lose the change that follows it" {
  (baseline, burst, pause, level) = each(
    (1000, (50, 60.0), 0, 0.5),
    (1330, (50, 58.0), 0, 1.0),
    (1000, (100, 60.0), 100, 3.0),
    (400, (100, 10.0), 200, 8.0),
    (400, (100, 60.0), 300, 1.0),
  )

  notices = notices_for([(baseline, 2.0), burst, (pause, 2.0), (3000, level)])
  expect notices.map(notice => notice.change > 0) == [level > 2.0]
}

test "a halving or doubling after any burst is reported, and never the wrong way" (
  baseline: Baseline,
  length: BurstLength,
  burst: BurstError,
  pause: Pause,
  is_rise: Bool,
) {
  level = if is_rise { 4.0 } else { 1.0 }
  notices = notices_for([(baseline, 2.0), (length, F64(burst)), (pause, 2.0), (5000, level)])
  expect not notices.is_empty() and notices.all(notice => (notice.change > 0) == is_rise)
}

test "the calm between a burst and a rise isn't taken for a second burst" {
  notices = notices_for([(800, 2.0), (23, 28.0), (399, 2.0), (5000, 4.0)])
  expect not notices.is_empty() and notices.all(notice => notice.change > 0)
}

test "dropping a burst at the start doesn't lose the fall that comes later" {
  notices = notices_for([(16, 2.0), (54, 58.0), (343, 2.0), (4000, 1.0)])
  expect notices.map(notice => notice.change > 0) == [false]
}

test "a lone burst in a short baseline isn't taken for two, and doesn't hide a fall" {
  (lead, burst, calm) = each((0, (3, 13.0), 340), (178, (15, 21.0), 404), (186, (78, 26.0), 397))
  notices = notices_for([(lead, 2.0), burst, (calm, 2.0), (4000, 1.0)])
  expect not notices.is_empty() and notices.all(notice => notice.change < 0)
}

test "a halving is reported if a baseline of its own has followed an early burst" (
  lead: Lead,
  length: BurstLength,
  burst: BurstError,
  calm: Calm,
) {
  notices = notices_for([(lead, 2.0), (length, F64(burst)), (calm, 2.0), (4000, 1.0)])
  expect not notices.is_empty() and notices.all(notice => notice.change < 0)
}

test "a burst doesn't leave the older side short under a small minimum" {
  expect notices_for([(48, 2.0), (10, 60.0), (100, 2.0), (1000, 4.0)], 32).all(has_64_on_each_side)
  expect notices_for([(44, 1.0), (16, 60.0), (92, 1.0), (1000, 3.0)], 10).all(has_64_on_each_side)
}

test "a burst doesn't leave the newer side short under a small minimum" {
  [notice] =
    notices_for([(100, 8.0), (30, 1.0), (5, 60.0), (300, 1.0)], 30) else panic("one notice")
  expect notice.change < 0 and has_64_on_each_side(notice)
}

test "one wild outcome neither is a change nor hides one" {
  var detector = new_detector()
  expect feed(edit detector, 799, [("city", 2.0)]) == Told {}
  expect feed(edit detector, 1, [("city", 1.0e300)]) == Told {}
  expect feed(edit detector, 800, [("city", 2.0)]) == Told {}
  expect feed(edit detector, 1000, [("city", 6.0)]).overall.map(notice => notice.change) == [3.964]
}

test "one wild outcome doesn't hide a rise that's already under way" {
  notices = notices_for([(400, 2.0), (50, 3.0), (1, 60.0), (9000, 3.0)])
  expect notices.map(notice => notice.change > 0) == [true]
}

test "one wild outcome in a short baseline doesn't hide a fall" {
  (lead, wild, calm) = each((0, 47.0, 340), (220, 60.0, 170))
  notices = notices_for([(lead, 2.0), (1, wild), (calm, 2.0), (4000, 1.0)])
  expect notices.map(notice => notice.change > 0) == [false]
}

test "a wild outcome doesn't put off a rise until its baseline is dropped" {
  notices = notices_for([(192, 2.0), (1, 60.0), (207, 2.0), (2600, 3.0)])
  expect notices.map(notice => notice.change > 0) == [true]
}

test "a few wild outcomes on the edge of a bucket don't hide a fall" {
  notices = notices_for([(124, 2.0), (7, 53.0), (343, 2.0), (4000, 1.0)])
  expect notices.map(notice => notice.change > 0) == [false]
}

test "a few very large errors don't hide the rise that follows them" {
  expect notices_for([(400, 2.0), (10, 60.0), (5000, 3.0)]).map(notice => notice.change > 0)
    == [true]
}

test "a rise or fall by half is reported wherever a wild outcome comes" (
  baseline: ShortBaseline,
  wild_at: Position,
  is_rise: Bool,
) {
  level = if is_rise { 3.0 } else { 1.0 }
  runs = List.filled_by(3000, at => {
    (Size(1), if at == wild_at { 900.0 } else if at < baseline { 2.0 } else { level })
  })

  notices = notices_for(runs)
  expect not notices.is_empty() and notices.all(notice => (notice.change > 0) == is_rise)
}
