import ./src/notice { Side }
import ./src/scoring { Amount }
import ./tests/helpers { Told, feed, new_detector }

// Pushes 1,024 errors of 2, each in its own street, and then 1,000 of 6. Those that `is_old` picks
// are in different ones of the same streets, and the rest are in new ones.
fn notices_for_streets(is_old: fn(Int) -> Bool) -> List<Notice> {
  var detector = new_detector(), notices = List<Notice>()
  for at in 0..1024 {
    notices.append(feed(edit detector, 1, [("street {at}", 2.0)]).overall)
  }

  for at in 0..1000 {
    street = if is_old(at) { "street {at}" } else { "new street {at}" }
    notices.append(feed(edit detector, 1, [(street, 6.0)]).overall)
  }

  notices
}

fn parts(notice: Notice) -> (Amount, Amount, Amount) { (notice.change, notice.within, notice.mix) }

test "a notice describes both sides, and the past is then dropped" {
  var detector = new_detector(min_cases: 144)
  expect feed(edit detector, 96, [("isle", none), ("city", 2.0), ("city", -2.0), ("rural", 8.0)])
    == Told {}
  notices = feed(edit detector, 48, [
    ("city", none),
    ("city", 32.0),
    ("rural", 900.0),
    ("rural", 40.0),
  ]).overall

  before = Side {
    first_case: 0,
    last_case: 383,
    scored: 288,
    missing: 96,
    capped: 0,
    mean_error: 4,
    categories: Map.of_pairs([
      ("city", Summary { scored: 192, missing: 0, capped: 0, mean_error: 2 }),
      ("rural", Summary { scored: 96, missing: 0, capped: 0, mean_error: 8 }),
      ("isle", Summary { scored: 0, missing: 96, capped: 0, mean_error: none }),
    ]),
  }

  after = Side {
    first_case: 384,
    last_case: 575,
    scored: 144,
    missing: 48,
    capped: 48,
    mean_error: 44,
    categories: Map.of_pairs([
      ("city", Summary { scored: 48, missing: 48, capped: 0, mean_error: 32 }),
      ("rural", Summary { scored: 96, missing: 0, capped: 48, mean_error: 50 }),
    ]),
  }

  expect notices == [
    Notice {
      change: 40,
      within: 36,
      within_parts: Map.of_pairs([("city", 15), ("rural", 21), ("isle", 0)]),
      mix: 4,
      earliest_start: 363,
      latest_start: 405,
      before,
      after,
    },
  ]
  expect detector.summary() == Summary { scored: 144, missing: 48, capped: 48, mean_error: 44 }
}

test "the defaults are those in README.md" {
  settings = Settings { error_cap: 60.0 }
  expect settings.min_cases == 200 and settings.significance == 0.002 and settings.max_watched == 0
  expect settings.decimal_places == 3
}

test "a lower significance waits for more evidence" {
  delays = [0.2, 0.002, 0.00002].map(significance => {
    var detector = Detector.new(Settings { error_cap: 60.0, significance })
    expect feed(edit detector, 800, [("city", 1.0), ("city", 9.0)]) == Told {}
    feed(edit detector, 1500, [("city", 2.0), ("city", 10.0)]).overall[0].after.scored
  })

  expect delays[0] < delays[1] < delays[2]
}

test "outcomes that stop coming aren't an improvement" {
  var detector = new_detector()
  expect detector.summary().mean_error is none
  expect feed(edit detector, 1000, [("city", 9.0)]) == Told {}
  expect feed(edit detector, 5003, [("city", none)]) == Told {}
  expect detector.summary() == Summary { scored: 1000, missing: 5003, capped: 0, mean_error: 9 }
}

test "missing outcomes don't count toward the minimum" {
  var detector = new_detector(min_cases: 208)
  expect feed(edit detector, 1600, [("city", 2.0)]) == Told {}
  round: List<(Str, F64?)> = [("city", none), ("city", none), ("city", none), ("city", 9.0)]
  expect feed(edit detector, 207, round) == Told {}
  expect feed(edit detector, 1, round).overall.map(notice => notice.after.scored) == [208]
}

test "rounding in the search doesn't give a notice of no change" {
  var detector = Detector.new(Settings { error_cap: 1.0e12 })

  // The means are half a thousandth below `usual` and then a third above, and both round to it.
  usual = 999_999_999_999_999
  for at in 0..3000 {
    error = if at < 1600 { usual - at % 2 } else { usual + at % 3 % 2 }
    expect detector.push(0.0, F64(error) / 1000.0, "city") is none
  }

  expect detector.summary().scored == 3000
}

test "a refused case gets no number" {
  var detector = new_detector()
  expect detector.push(30.0, 0.0 / 0.0, "city") fails :actual_not_finite
  expect detector.case_count() == 0
}

test "a change in the mix alone is all mix, and one in the errors alone is all within" {
  var detector = new_detector()
  expect feed(edit detector, 400, [("city", 2.0), ("city", 2.0), ("city", 2.0), ("rural", 10.0)])
    == Told {}
  harder = feed(edit detector, 800, [("city", 2.0), ("rural", 10.0)]).overall
  expect harder.map(notice => (notice.within, notice.mix)) == [(0, 2)]
  worse = feed(edit detector, 800, [("city", 8.0), ("rural", 10.0)]).overall
  expect worse.map(notice => (notice.within, notice.mix)) == [(3, 0)]
}

test "categories that come and go are in the split" {
  var detector = new_detector()
  expect feed(edit detector, 800, [("city", 2.0), ("isle", 4.0)]) == Told {}
  notices = feed(edit detector, 800, [("rural", 12.0), ("city", 6.0)]).overall

  // The isle and the country are taken to have risen by 4, as the city did.
  expect notices.map(notice => (notice.within, notice.mix)) == [(4, 2)]
}

test "a stale model is all within, though most streets are new" {
  expect notices_for_streets(at => at % 4 == 0).map(parts) == [(4, 4, 0)]
}

test "it takes 32 outcomes in old streets to speak for the new ones" {
  expect notices_for_streets(at => at < 32).map(parts) == [(4, 4, 0)]
  [notice] = notices_for_streets(at => at < 31) else panic("one notice")
  expect notice.change == 4 and notice.within < 1
}

test "a new, hard zone is mix, apart from the shift that the old one shows" {
  shift = each(0, 1)
  var detector = new_detector()
  expect feed(edit detector, 1024, [("city", 2.0)]) == Told {}
  notices = feed(edit detector, 500, [("city", F64(2 + shift)), ("isle", F64(10 + shift))]).overall
  expect notices.map(parts) == [if shift == 0 { (4, 0, 4) } else { (5, 1, 4) }]
}

test "a new category's part is the shift that it's taken to have, times half its share" {
  var detector = new_detector()
  expect feed(edit detector, 1024, [("city", 2.0)]) == Told {}
  [notice] =
    feed(edit detector, 500, [("city", 3.0), ("isle", 11.0)]).overall else panic("one notice")
  expect notice.within == 1
  expect notice.within_parts == Map.of_pairs([("city", 0.75), ("isle", 0.25)])
}

test "a category whose mean didn't move has no part" {
  var detector = new_detector()
  expect feed(edit detector, 1024, [("city", 2.0), ("rural", 8.0)]) == Told {}
  [notice] =
    feed(edit detector, 1000, [("city", 8.0), ("rural", 8.0)]).overall else panic("one notice")
  expect notice.within_parts == Map.of_pairs([("city", 3), ("rural", 0)])
}

test "the parts add up, though each of them rounds up" {
  var detector = new_detector()
  expect feed(edit detector, 1024, [("a", 2.0), ("b", 2.0), ("c", 2.0)]) == Told {}
  [notice] =
    feed(edit detector, 1000, [("a", 3.0), ("b", 3.0), ("c", 3.0)]).overall else panic("one notice")
  expect notice.within == 1
  expect notice.after.categories.map((_, summary) => summary.scored) == [70, 69, 69]

  // The exact parts are about 0.33494, 0.33253 and 0.33253.
  expect notice.within_parts == Map.of_pairs([("a", 0.335), ("b", 0.333), ("c", 0.332)])
}
