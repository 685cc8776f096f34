// Drops old cases with no notice, and describes them.

import ../src/notice { Side, Summary }
import ./helpers {
  Told, feed, feed_runs, holds_start, means, new_detector, outline, two_bursts_then_fall,
}

test "an old burst is dropped from the window without a notice" {
  var detector = new_detector()
  expect feed(edit detector, 1000, [("city", 2.0)]) == Told {}
  expect feed(edit detector, 100, [("city", 50.0)]) == Told {}
  expect feed(edit detector, 5000, [("city", 2.0)]) == Told {}
  expect detector.summary().mean_error == 2 and detector.case_count() == 6100
}

test "cases that are dropped with no notice are described, as one stretch" {
  var detector = new_detector()
  expect feed_runs(edit detector, two_bursts_then_fall) == Told {}

  city = Summary { scored: 2304, missing: 0, capped: 0, mean_error: 5.23 }
  expect detector.last_silent_drop() == Side {
    first_case: 0,
    last_case: 2303,
    scored: 2304,
    missing: 0,
    capped: 0,
    mean_error: 5.23,
    categories: Map.of_pairs([("city", city)]),
  }

  expect detector.summary().scored == detector.case_count() - 2304
}

test "there's no silent drop to describe until there has been one, even after a notice" {
  var detector = new_detector()
  expect detector.last_silent_drop() is none
  expect feed(edit detector, 5000, [("city", 4.0)]) == Told {}
  expect detector.last_silent_drop() is none
  expect feed(edit detector, 5000, [("city", 8.0)]).overall.size == 1
  expect detector.last_silent_drop() is none
}

test "a notice leaves the last silent drop as it was, and the next drop begins a new stretch" {
  var detector = new_detector()
  expect feed_runs(edit detector, [(1000, 2.0), (100, 50.0), (3000, 2.0)]) == Told {}

  first = detector.last_silent_drop() else panic("the burst was dropped")
  [notice] = feed(edit detector, 1000, [("city", 6.0)]).overall else panic("one notice")
  expect detector.last_silent_drop() == first
  expect first.first_case == 0 and first.last_case + 1 == notice.before.first_case

  expect feed(edit detector, 100, [("isle", 50.0)]) == Told {}
  expect feed(edit detector, 3000, [("city", 6.0)]) == Told {}
  second = detector.last_silent_drop() else panic("the burst was dropped")
  expect second.first_case == notice.after.first_case
  expect second.categories.get("isle")?.scored == 100
}

test "a few cases at an earlier level are dropped to show a step, and can be seen" {
  var detector = new_detector()
  expect feed_runs(edit detector, [(5, 60.0), (1595, 2.0)]) == Told {}
  expect detector.last_silent_drop() is none
  [notice] = feed(edit detector, 1000, [("city", 2.01)]).overall else panic("one notice")
  expect notice.change == 0.01 and holds_start(notice, 1600)
  dropped = detector.last_silent_drop() else panic("cases were dropped")
  expect dropped.first_case == 0 and dropped.last_case + 1 == notice.before.first_case
}

test "an earlier level's leftover is dropped with its missing outcomes, from a watch too" {
  var detector = new_detector(max_watched: 1)
  expect feed(edit detector, 5, [("city", 900.0), ("city", none)]) == Told {}
  expect feed(edit detector, 1595, [("city", 2.0), ("city", none)]) == Told {}
  told = feed(edit detector, 1000, [("city", 2.01), ("city", none)])

  dropped = detector.last_silent_drop() else panic("cases were dropped")
  expect outline(dropped) == (0, 254, 128, 127, 4.266) and dropped.capped == 5
  expect detector.watched().map(watched => watched.last_silent_drop) == [dropped]

  [notice] = told.overall else panic("one notice")
  expect notice.after.last_case == 3646 and means(notice) == (2, 2.01, 0.01)
  expect (notice.before.first_case, notice.before.last_case) == (255, 3198)
  expect told.categories.map(own => (own.before, own.after)) == [(notice.before, notice.after)]
}
