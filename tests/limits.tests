// Records the limits that README.md warns of. A test here may fail because the detector got better,
// and then README.md has to change too.

import ../src/notice { Notice }
import ./helpers {
  Run, Told, feed, new_detector, notices_for, repeated, scaled_days, two_bursts_then_fall,
}

test "a large burst can delay, misdate and overstate the rise that follows it" {
  calm: Run = (1000, 2.0)
  rise: Run = (5000, 4.0)
  [clean] = notices_for([calm, (100, 2.0), (300, 2.0), rise]) else panic("one notice")
  expect clean.earliest_start <= 1400 <= clean.latest_start
  expect clean.after.last_case < 1616 and (clean.change - 2).abs() < 0.1

  [late] = notices_for([calm, (100, 60.0), (300, 2.0), rise]) else panic("one notice")
  expect late.earliest_start <= 1000 <= late.latest_start < 1400
  expect 1616 < late.after.last_case < 3400 and 2.1 < late.change < 4
}

test "a burst can split the rise that follows it into two notices" {
  notices = notices_for([(1000, 2.0), (50, 10.0), (500, 2.0), (5000, 3.0)])
  expect notices.map(notice => notice.change > 0) == [true, true]
  expect notices[1].earliest_start <= 1550 <= notices[1].latest_start
}

test "a wild outcome can hide a small rise from a short baseline" {
  rise: Run = (9000, 2.5)
  expect notices_for([(549, 2.0), rise]).size == 1
  expect notices_for([(404, 2.0), (1, 60.0), (144, 2.0), rise]) == []
}

test "two bursts can hide the fall that follows them" {
  expect notices_for(two_bursts_then_fall) == []
}

test "a halving can be missed if only two days with a rush came before it" {
  expect notices_for(scaled_days([(314, 4.0), (84, 27.6)], 17, 796, 0.5)) == []
}

test "bursts that begin to recur after a calm can be reported as a rise, and their end as a fall" {
  day: List<Run> = [(300, 2.0), (50, 20.0)]
  (short, long): (List<Run>, List<Run>) = ([(700, 2.0)], [(5000, 2.0)])
  expect notices_for(long + repeated(day, 12) + long).map(notice => notice.change > 0)
    == [true, false]
  expect notices_for(short + repeated(day, 4) + long) == []
}

test "a few bursts can give a fall with no rise before it" {
  (burst, calm): (Run, Run) = ((100, 6.0), (1000, 2.0))
  notices = notices_for([(2000, 2.0), burst, calm, burst, calm, burst, (25_000, 2.0)])
  expect notices.map(notice => notice.change > 0) == [false]
}

test "worse predictions aren't reported if an easier mix cancels them" {
  var detector = new_detector()
  expect feed(edit detector, 2000, [("city", 2.0), ("rural", 10.0)]) == Told {}
  expect feed(edit detector, 1000, [("city", 4.0), ("city", 4.0), ("city", 4.0), ("rural", 12.0)])
    == Told {}
}

test "hard cases that lose their outcomes are reported as an easier mix" {
  var detector = new_detector()
  expect feed(edit detector, 2000, [("city", 2.0), ("rural", 10.0)]) == Told {}
  notices = feed(edit detector, 2000, [("city", 2.0), ("rural", none)]).overall
  expect notices.map(notice => (notice.within, notice.mix)) == [(0, -4)]
}

test "worse predictions are put down to the mix if categories never recur" {
  var detector = new_detector(), notices = List<Notice>()
  for at in 0..1000 {
    notices.append(
      feed(edit detector, 1, [("street {at}", if at < 400 { 2.0 } else { 6.0 })]).overall
    )
  }

  expect notices.map(notice => (notice.within, notice.mix)) == [(0, 4)]
}
