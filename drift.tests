// Tests the calls and the settings. Each other subject has a file in tests/.

import ./src/notice { Side }
import ./tests/helpers { Told, feed, new_detector }

test "a notice describes both sides, and the past is then dropped" {
  var detector = new_detector(min_cases: 144)
  expect feed(edit detector, 96, [("isle", none), ("city", 2.0), ("city", -2.0), ("rural", 8.0)])
    == Told {}
  notices = feed(edit detector, 48, [
    ("city", none),
    ("city", 32.0),
    ("rural", 900.0),
    ("rural", 40.0),
  ]).overall

  before = Side {
    first_case: 0,
    last_case: 383,
    scored: 288,
    missing: 96,
    capped: 0,
    mean_error: 4,
    categories: Map.of_pairs([
      ("city", Summary { scored: 192, missing: 0, capped: 0, mean_error: 2 }),
      ("rural", Summary { scored: 96, missing: 0, capped: 0, mean_error: 8 }),
      ("isle", Summary { scored: 0, missing: 96, capped: 0, mean_error: none }),
    ]),
  }

  after = Side {
    first_case: 384,
    last_case: 575,
    scored: 144,
    missing: 48,
    capped: 48,
    mean_error: 44,
    categories: Map.of_pairs([
      ("city", Summary { scored: 48, missing: 48, capped: 0, mean_error: 32 }),
      ("rural", Summary { scored: 96, missing: 0, capped: 48, mean_error: 50 }),
    ]),
  }

  expect notices == [
    Notice {
      change: 40,
      within: 36,
      within_parts: Map.of_pairs([("city", 15), ("rural", 21), ("isle", 0)]),
      mix: 4,
      earliest_start: 363,
      latest_start: 405,
      before,
      after,
    },
  ]
  expect detector.summary() == Summary { scored: 144, missing: 48, capped: 48, mean_error: 44 }
}

test "the defaults are those in README.md" {
  settings = Settings { error_cap: 60.0 }
  expect settings.min_cases == 200 and settings.significance == 0.002 and settings.max_watched == 0
  expect settings.decimal_places == 3
}

test "a lower significance waits for more evidence" {
  delays = [0.2, 0.002, 0.00002].map(significance => {
    var detector = Detector.new(Settings { error_cap: 60.0, significance })
    expect feed(edit detector, 800, [("city", 1.0), ("city", 9.0)]) == Told {}
    feed(edit detector, 1500, [("city", 2.0), ("city", 10.0)]).overall[0].after.scored
  })

  expect delays[0] < delays[1] < delays[2]
}

test "outcomes that stop coming aren't an improvement" {
  var detector = new_detector()
  expect detector.summary().mean_error is none
  expect feed(edit detector, 1000, [("city", 9.0)]) == Told {}
  expect feed(edit detector, 5003, [("city", none)]) == Told {}
  expect detector.summary() == Summary { scored: 1000, missing: 5003, capped: 0, mean_error: 9 }
}

test "missing outcomes don't count toward the minimum" {
  var detector = new_detector(min_cases: 208)
  expect feed(edit detector, 1600, [("city", 2.0)]) == Told {}
  round: List<(Str, F64?)> = [("city", none), ("city", none), ("city", none), ("city", 9.0)]
  expect feed(edit detector, 207, round) == Told {}
  expect feed(edit detector, 1, round).overall.map(notice => notice.after.scored) == [208]
}

test "rounding in the search doesn't give a notice of no change" {
  var detector = Detector.new(Settings { error_cap: 1.0e12 })

  // The means are half a thousandth below `usual` and then a third above, and both round to it.
  usual = 999_999_999_999_999
  for at in 0..3000 {
    error = if at < 1600 { usual - at % 2 } else { usual + at % 3 % 2 }
    expect detector.push(0.0, F64(error) / 1000.0, "city") is none
  }

  expect detector.summary().scored == 3000
}

test "a refused case gets no number" {
  var detector = new_detector()
  expect detector.push(30.0, 0.0 / 0.0, "city") fails :actual_not_finite
  expect detector.case_count() == 0
}
