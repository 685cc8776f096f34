// Gives notices to a chosen number of decimal places.

import ../src/notice { Notice, Side, Summary }
import ../src/scoring { Amount }
import ../src/watches { CategoryNotice }
import ./helpers {
  Told, feed, feed_runs, means, new_detector, two_bursts_then_fall, watched_notices_for,
}

fn city_side(first_case: Size, last_case: Size, mean_error: Amount) -> Side {
  scored = last_case - first_case + 1
  categories: Map<Text, Summary> =
    Map.of_pairs([("city", Summary { scored, missing: 0, capped: 0, mean_error })])
  Side { first_case, last_case, scored, missing: 0, capped: 0, mean_error, categories }
}

test "both kinds of notice are rounded, while the summary and the list keep three places" {
  var detector = new_detector(max_watched: 10, decimal_places: 1)
  expect feed(edit detector, 1024, [("city", 2.04)]) == Told {}
  told = feed(edit detector, 1000, [("city", 6.24)])

  (before, after) = (city_side(0, 1023, 2.0), city_side(1024, 1231, 6.2))
  (earliest_start, latest_start) = (1008, 1039)
  expect told.overall == [
    Notice {
      change: 4.2,
      within: 4.2,
      within_parts: Map.of_pairs([("city", 4.2)]),
      mix: 0,
      earliest_start,
      latest_start,
      before,
      after,
    },
  ]
  expect told.categories == [
    CategoryNotice { category: "city", change: 4.2, earliest_start, latest_start, before, after },
  ]

  kept = Summary { scored: 1000, missing: 0, capped: 0, mean_error: 6.24 }
  expect detector.summary() == kept
  expect detector.watched().map(watched => watched.summary) == [kept]
}

test "a mean's half goes up" {
  var detector = new_detector(decimal_places: 1)
  expect feed(edit detector, 1024, [("city", 2.25)]) == Told {}
  told = feed(edit detector, 1000, [("city", 6.25)])
  expect told.overall.map(means) == [(2.3, 6.3, 4)]
}

test "a mean isn't rounded to thousandths first" {
  places = each(1, 3)
  var detector = new_detector(decimal_places: places)
  expect feed(edit detector, 512, [("city", 2.049), ("city", 2.05)]) == Told {}
  told = feed(edit detector, 500, [("city", 6.049), ("city", 6.05)])
  expect told.overall.map(means) == [if places == 1 { (2, 6, 4) } else { (2.05, 6.05, 4) }]
}

test "errors are still measured to a thousandth" {
  var detector = new_detector(decimal_places: 0)
  expect feed(edit detector, 256, [("city", 1.4), ("city", 1.4), ("city", 1.4), ("city", 2.4)])
    == Told {}
  told = feed(edit detector, 250, [("city", 5.4), ("city", 5.4), ("city", 5.4), ("city", 6.4)])
  expect told.overall.map(means) == [(2, 6, 4)] and told.overall[0].after.last_case == 1231
  expect detector.summary().mean_error == 5.65
}

test "the contributions, the parts and the categories' means are rounded" {
  var detector = new_detector(decimal_places: 1)
  expect feed(edit detector, 1024, [("city", 2.0)]) == Told {}
  told = feed(edit detector, 500, [("city", 3.23), ("isle", 11.23)])
  [notice] = told.overall else panic("one notice")
  expect (notice.change, notice.within, notice.mix) == (5.2, 1.2, 4)
  expect notice.within_parts == Map.of_pairs([("city", 0.9), ("isle", 0.3)])
  expect notice.after.last_case == 1231 and notice.after.mean_error == 7.2
  expect notice.after.categories["city"].mean_error == 3.2
  expect notice.after.categories["isle"].mean_error == 11.2
}

test "a category with no known outcome still has no mean" {
  var detector = new_detector(decimal_places: 2)
  expect feed(edit detector, 1024, [("city", 8.441), ("isle", none)]) == Told {}
  told = feed(edit detector, 1000, [("city", 2.122), ("isle", none)])
  [notice] = told.overall else panic("one notice")
  expect notice.after.last_case == 2462 and means(notice) == (8.44, 2.12, -6.32)
  expect (notice.within, notice.mix) == (-6.32, 0)
  expect notice.within_parts == Map.of_pairs([("city", -6.32), ("isle", 0)])
  expect notice.before.categories["isle"].mean_error is none
  expect notice.after.categories["isle"].mean_error is none
}

test "a stretch that's dropped with no notice keeps three places" {
  var detector = new_detector(max_watched: each(0, 1), decimal_places: 0)
  expect feed_runs(edit detector, two_bursts_then_fall) == Told {}
  dropped = city_side(0, 2303, 5.23)
  expect detector.last_silent_drop() == dropped
  expect detector.watched().all(watched => watched.last_silent_drop == dropped)
}

test "a small change is reported if its means round apart" {
  var detector = new_detector(decimal_places: 0)
  expect feed(edit detector, 1024, [("city", 2.4)]) == Told {}
  told = feed(edit detector, 1000, [("city", 2.6)])
  expect told.overall.map(means) == [(2, 3, 1)]
}

test "a change in the mix alone is all mix, however the means round" {
  var detector = new_detector(decimal_places: 0)
  expect feed(edit detector, 512, [("city", 1.4), ("rural", 3.4)]) == Told {}
  told = feed(edit detector, 500, [("city", 1.4), ("rural", 3.4), ("rural", 3.4), ("rural", 3.4)])
  [notice] = told.overall else panic("one notice")
  expect (notice.change, notice.within, notice.mix) == (1, 0, 1)
  expect notice.within_parts == Map.of_pairs([("city", 0), ("rural", 0)])
}

test "the bucket that holds a step doesn't keep its two means from rounding apart" {
  lead = each(1536..1552)
  expect watched_notices_for([(lead, 2.5), (5000, 3.5)], 0).map(means) == [(3, 4, 1)]
  expect watched_notices_for([(lead, 2.5), (5000, 1.5)], 0).map(means) == [(3, 2, -1)]
}
