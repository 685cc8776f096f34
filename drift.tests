import ./src/notice { Side }

fn new_detector(min_cases: MinCases = 200) -> Detector {
  Detector.new(Settings { error_cap: 60.0, min_cases })
}

// Pushes `count` cases that cycle through some categories and errors. An error of none is missing.
fn Detector.feed(edit self, count: Size, cycle: [(Str, F64?)]) -> List<Notice> {
  var notices = List<Notice>()
  for at in 0..count {
    (category, error) = cycle[at % cycle.size]
    if @push(30.0, error.map(late => 30.0 + late), category) is some(notice) {
      notices.push(notice)
    }
  }

  notices
}

test "a notice describes both sides, and the past is then dropped" {
  var detector = new_detector(min_cases: 120)
  expect detector.feed(400, [("city", 2.0), ("city", -2.0), ("rural", 8.0), ("isle", none)]) == []
  notices = detector.feed(160, [("city", 32.0), ("rural", 900.0), ("rural", 40.0), ("city", none)])

  before = Side {
    first_case: 0,
    last_case: 399,
    scored: 300,
    missing: 100,
    capped: 0,
    mean_error: 4,
    categories: Map.of_pairs([
      ("city", Summary { scored: 200, missing: 0, capped: 0, mean_error: 2 }),
      ("rural", Summary { scored: 100, missing: 0, capped: 0, mean_error: 8 }),
      ("isle", Summary { scored: 0, missing: 100, capped: 0, mean_error: none }),
    ]),
  }

  after = Side {
    first_case: 400,
    last_case: 559,
    scored: 120,
    missing: 40,
    capped: 40,
    mean_error: 44,
    categories: Map.of_pairs([
      ("city", Summary { scored: 40, missing: 40, capped: 0, mean_error: 32 }),
      ("rural", Summary { scored: 80, missing: 0, capped: 40, mean_error: 50 }),
    ]),
  }

  expect notices == [
    Notice {
      change: 40,
      within: 36,
      mix: 4,
      earliest_start: 384,
      latest_start: 415,
      before,
      after,
    },
  ]
  expect detector.summary() == Summary { scored: 120, missing: 40, capped: 40, mean_error: 44 }
}

test "a rise and a later recovery are each reported once" {
  var detector = new_detector()
  expect detector.feed(1600, [("city", 2.0)]) == []
  expect detector.feed(1600, [("city", 5.0)]).map(notice => notice.within) == [3]
  expect detector.feed(1600, [("city", 2.0)]).map(notice => notice.within) == [-3]
}

test "outcomes that stop coming aren't an improvement" {
  var detector = new_detector()
  expect detector.summary().mean_error is none
  expect detector.feed(1000, [("city", 9.0)]) == []
  expect detector.feed(5003, [("city", none)]) == []
  expect detector.summary() == Summary { scored: 1000, missing: 5003, capped: 0, mean_error: 9 }
}

test "missing outcomes don't count toward the minimum" {
  var detector = new_detector()
  expect detector.feed(1600, [("city", 2.0)]) == []
  expect detector.feed(799, [("city", none), ("city", none), ("city", none), ("city", 9.0)]) == []
  expect detector.feed(1, [("city", 9.0)]).map(notice => notice.after.scored) == [200]
}

test "one wild outcome neither is a change nor hides one" {
  var detector = new_detector()
  expect detector.feed(799, [("city", 2.0)]) == []
  expect detector.feed(1, [("city", 1.0e300)]) == []
  expect detector.feed(800, [("city", 2.0)]) == []
  expect detector.feed(1000, [("city", 6.0)]).map(notice => notice.change) == [3.964]
}

test "a refused case gets no number" {
  var detector = new_detector()
  expect detector.push(30.0, 0.0 / 0.0, "city") fails :actual_not_finite
  expect detector.case_count() == 0
}

test "categories that come and go are in the split" {
  var detector = new_detector()
  expect detector.feed(1600, [("city", 2.0), ("isle", 4.0)]) == []
  notices = detector.feed(1600, [("rural", 12.0), ("city", 6.0)])

  // The city's rise of 4 has half the weight. The isle's supposed rise of 2 has a quarter.
  expect notices.map(notice => (notice.within, notice.mix)) == [(2.5, 3.5)]
}

test "an old burst is dropped from the window without a notice" {
  var detector = new_detector()
  expect detector.feed(1000, [("city", 2.0)]) == []
  expect detector.feed(100, [("city", 50.0)]) == []
  expect detector.feed(5000, [("city", 2.0)]) == []
  expect detector.summary().mean_error == 2 and detector.case_count() == 6100
}

// Returns the notices of a stream that has some runs of constant errors.
fn notices_for(runs: [(Size, F64)]) -> List<Notice> {
  var detector = new_detector(), notices = List<Notice>()
  for (count, error) in runs { notices.append(detector.feed(count, [("city", error)])) }
  notices
}

test "dropping a burst doesn't lose the change that follows it" {
  (baseline, burst, pause, level) = each(
    (1000, (50, 60.0), 0, 0.5),
    (1000, (100, 60.0), 100, 3.0),
    (400, (100, 10.0), 200, 8.0),
    (400, (100, 60.0), 300, 1.0),
  )

  notices = notices_for([(baseline, 2.0), burst, (pause, 2.0), (3000, level)])
  expect notices.map(notice => notice.change > 0) == [level > 2.0]
}
