// Returns buckets of 16 errors each, which lie `noise` above and below `mean` in turn.
fn level(bucket_count: Size, mean: F64, noise: F64 = 100.0) -> List<Moments> {
  var bucket = Moments.empty()
  for _ in 0..8 {
    bucket = bucket.plus(Moments.single(mean - noise)).plus(Moments.single(mean + noise))
  }

  List.filled(bucket_count, bucket)
}

test "a step up or down is found where it is" {
  buckets = level(20, 1000.0) + level(8, each(200.0, 2000.0))
  expect search(buckets, 128, 0.01)
    == :changed(Change { cut: 20, earliest_cut: 20, latest_cut: 20 })
}

test "a step waits until its newer side has the minimum" {
  expect search(level(20, 1000.0) + level(8, 2000.0), 129, 0.01) == :steady
}

test "a bucket with errors at both levels goes on the older side, and isn't counted as newer" {
  (before, after) = (level(20, 1000.0), level(8, each(0.0, 9000.0), 0.0))
  buckets = before + [before[0].plus(after[0]).plus(after[0])] + after
  expect search(buckets, 128, 0.01)
    == :changed(Change { cut: 21, earliest_cut: 20, latest_cut: 21 })
  expect search(buckets, 129, 0.01) == :steady
}

test "a bucket that overshoots the newer level stays on the newer side" {
  buckets = level(20, 1000.0) + level(1, 2500.0) + level(8, 2000.0)
  expect search(buckets, 128, 0.01) is :changed(Change { cut: 20, .. })
}

test "a step has to pass the bound, which the significance sets" {
  // Worked by hand, the bound for 1,600 cases a side is 14.9 at 0.01, and 12.2 at 0.1.
  expect search(level(100, 1000.0) + level(100, 1014.8), 100, 0.01) == :steady
  expect search(level(100, 1000.0) + level(100, 1015.1), 100, 0.01) is :changed(_)
  expect search(level(100, 1000.0) + level(100, 1012.4), 100, 0.1) is :changed(_)
}

test "a faint step has a wide starting range" {
  buckets = level(100, 1000.0) + level(100, 1025.0)
  expect search(buckets, 100, 0.01)
    == :changed(Change { cut: 100, earliest_cut: 89, latest_cut: 111 })
}

test "a step could have begun anywhere in a stretch with no outcomes" {
  buckets = level(20, 1000.0) + List.filled(5, Moments.empty()) + level(8, 2000.0)
  expect search(buckets, 100, 0.01) is :changed(Change { earliest_cut: 20, latest_cut: 25, .. })
}

test "a burst that has passed is no change" {
  expect search(level(20, 1000.0) + level(4, 9000.0) + level(4, 1000.0), 128, 0.01) == :steady
}

test "an old burst unsettles the past, and is no fall" {
  buckets = level(12, 1000.0) + level(4, 9000.0) + level(100, 1000.0)
  expect search(buckets, 128, 0.01) == :unsettled_past(12)
}

test "a calm bucket that's just short of a quarter still counts as a lapse" {
  calm = level(1, 1000.0)[0]
  burst = level(1, 9000.0)[0]
  past = [calm, burst.plus(Moments.single(9000.0)), burst, burst]
  expect search(past + level(100, 1000.0), 64, 0.01) == :unsettled_past(1)
}

test "an old burst stays until four times the minimum has followed it" {
  past = level(12, 1000.0) + level(4, 9000.0)
  expect search(past + level(31, 1000.0), 128, 0.01) == :steady
  expect search(past + level(32, 1000.0), 128, 0.01) == :unsettled_past(12)
}

test "a second burst stays until the calm after it is twice as long as the past" {
  past = level(36, 1000.0) + level(4, 9000.0)
  expect search(past + level(79, 1000.0), 128, 0.01, follows_silent_drop: true) == :steady
  expect search(past + level(80, 1000.0), 128, 0.01, follows_silent_drop: true)
    is :unsettled_past(_)
}

test "no more than one bucket is dropped after a burst's end, however early that is" {
  (lead, length) = (each(0..20), each(1..=8))
  buckets = level(lead, 1000.0) + level(length, 9000.0) + level(100, 1000.0)
  expect search(buckets, 256, 0.01) is :unsettled_past(end) and end <= lead + length + 1
}

test "a step behind a burst is cut where the burst doesn't reverse it" {
  past = level(12, 1000.0) + level(4, 9000.0)
  expect search(past + level(100, 1500.0), 128, 0.01)
    == :changed(Change { cut: 11, earliest_cut: 11, latest_cut: 17 })
  expect search(past + level(100, 500.0), 128, 0.01)
    == :changed(Change { cut: 16, earliest_cut: 11, latest_cut: 17 })
}

test "a rise that a burst would reverse is cut at the burst, and its range reaches the rise" {
  buckets = level(12, 1000.0) + level(4, 9000.0) + level(10, 1000.0) + level(30, 1500.0)
  expect search(buckets, 128, 0.01)
    == :changed(Change { cut: 12, earliest_cut: 12, latest_cut: 26 })
}

test "the calm before a burst needs a bucket for each part to be a baseline" {
  rest = level(2, 9000.0) + level(100, 500.0)
  expect search(level(5, 1000.0) + rest, 16, 0.01) is :changed(_)
  expect search(level(4, 1000.0) + rest, 16, 0.01) is :unsettled_past(_)
}

test "the leftover of an earlier level is dropped only if a step lies behind it" {
  past = [level(1, 1000.0, 0.0)[0].plus(Moments.single(9000.0))] + level(16, 1000.0, 0.0)
  expect search(past + level(16, 1000.0, 0.0), 128, 0.01) == :steady
  expect search(past + level(16, 1005.0, 0.0), 128, 0.01) == :unsettled_past(1)

  // As with any silent drop, four times the minimum has to remain.
  expect search(past + level(15, 1005.0, 0.0), 128, 0.01) == :steady
}

test "a step that's too small to report is no change" {
  expect search(level(100, 5.0, 0.0) + level(100, 5.4, 0.0), 100, 0.01) == :steady
  expect search(level(100, 5.0, 0.0) + level(100, 5.9, 0.0), 100, 0.01) == :steady
}

test "a step of one thousandth is a change, if there's no noise" {
  expect search(level(100, 5.0, 0.0) + level(100, 6.0, 0.0), 100, 0.01) is :changed(_)
}

test "a window that's empty, constant or without outcomes is steady" {
  expect search([], 1, 0.5) == :steady
  expect search(level(50, 1.0e15, 0.0), 1, 0.5) == :steady
  expect search(List.filled(50, Moments.empty()), 1, 0.5) == :steady
}
