// Drops old cases with no notice, and describes them.

import ../src/notice { Side, Summary }
import ./helpers { Told, feed, feed_runs, holds_start, new_detector, two_bursts_then_fall }

test "an old burst is dropped from the window without a notice" {
  var detector = new_detector()
  expect feed(edit detector, 1000, [("city", 2.0)]) == Told {}
  expect feed(edit detector, 100, [("city", 50.0)]) == Told {}
  expect feed(edit detector, 5000, [("city", 2.0)]) == Told {}
  expect detector.summary().mean_error == 2 and detector.case_count() == 6100
}

test "cases that are dropped with no notice are described, as one stretch" {
  var detector = new_detector()
  expect feed_runs(edit detector, two_bursts_then_fall) == Told {}

  city = Summary { scored: 2304, missing: 0, capped: 0, mean_error: 5.23 }
  expect detector.last_silent_drop() == Side {
    first_case: 0,
    last_case: 2303,
    scored: 2304,
    missing: 0,
    capped: 0,
    mean_error: 5.23,
    categories: Map.of_pairs([("city", city)]),
  }

  expect detector.summary().scored == detector.case_count() - 2304
}

test "there's no silent drop to describe until there has been one, even after a notice" {
  var detector = new_detector()
  expect detector.last_silent_drop() is none
  expect feed(edit detector, 5000, [("city", 4.0)]) == Told {}
  expect detector.last_silent_drop() is none
  expect feed(edit detector, 5000, [("city", 8.0)]).overall.size == 1
  expect detector.last_silent_drop() is none
}

test "a notice leaves the last silent drop as it was, and the next drop begins a new stretch" {
  var detector = new_detector()
  expect feed_runs(edit detector, [(1000, 2.0), (100, 50.0), (3000, 2.0)]) == Told {}

  first = detector.last_silent_drop() else panic("the burst was dropped")
  [notice] = feed(edit detector, 1000, [("city", 6.0)]).overall else panic("one notice")
  expect detector.last_silent_drop() == first
  expect first.first_case == 0 and first.last_case + 1 == notice.before.first_case

  expect feed(edit detector, 100, [("isle", 50.0)]) == Told {}
  expect feed(edit detector, 3000, [("city", 6.0)]) == Told {}
  second = detector.last_silent_drop() else panic("the burst was dropped")
  expect second.first_case == notice.after.first_case
  expect second.categories.get("isle")?.scored == 100
}

test "a few cases at an earlier level are dropped to show a step, and can be seen" {
  var detector = new_detector()
  expect feed_runs(edit detector, [(5, 60.0), (1595, 2.0)]) == Told {}
  expect detector.last_silent_drop() is none
  [notice] = feed(edit detector, 1000, [("city", 2.01)]).overall else panic("one notice")
  expect notice.change == 0.01 and holds_start(notice, 1600)
  dropped = detector.last_silent_drop() else panic("cases were dropped")
  expect dropped.first_case == 0 and dropped.last_case + 1 == notice.before.first_case
}
