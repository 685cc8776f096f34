// Watches categories, each on its own.

import ../drift { Detector, Settings }
import ../src/notice { Summary }
import ./helpers { Told, feed, new_detector, outline, two_bursts_then_fall }

// The city gets worse by as much as the country gets better.
fn feed_hidden_change(edit detector: Detector) -> Told {
  expect feed(edit detector, 1024, [("city", 2.0), ("rural", 8.0)]) == Told {}
  feed(edit detector, 1000, [("city", 5.0), ("rural", 5.0)])
}

// Returns each watched category, and the case at which its watch began.
fn starts(detector: Detector) -> List<(Text, Size)> {
  detector.watched().map(watched => (watched.category, watched.since))
}

test "changes that the overall mean hides are reported for their categories" {
  var detector = new_detector(max_watched: 10)
  told = feed_hidden_change(edit detector)
  expect told.overall == []
  [city, rural] = told.categories else panic("two notices")

  expect (city.category, city.change) == ("city", 3)
  expect (city.earliest_start, city.latest_start) == (2016, 2078)
  expect outline(city.before) == (0, 2046, 1024, 0, 2)
  expect outline(city.after) == (2048, 2462, 208, 0, 5)

  expect (rural.category, rural.change) == ("rural", -3)
  expect (rural.earliest_start, rural.latest_start) == (2017, 2079)
  expect outline(rural.before) == (1, 2047, 1024, 0, 8)
  expect outline(rural.after) == (2049, 2463, 208, 0, 5)
  expect detector.unwatched_count() == 0
}

test "nothing is watched by default" {
  var detector = Detector.new(Settings { error_cap: 60.0 })
  expect feed_hidden_change(edit detector) == Told {}
  expect detector.watched() == [] and detector.unwatched_count() == 4048
}

test "a change in the mix gives no category a notice" {
  var detector = new_detector(max_watched: 10)
  expect feed(edit detector, 1024, [("city", 2.0), ("rural", 8.0)]) == Told {}
  told = feed(edit detector, 500, [("city", 2.0), ("rural", 8.0), ("rural", 8.0), ("rural", 8.0)])
  expect told.categories == []
  [notice] = told.overall else panic("one notice")
  expect (notice.within, notice.mix) == (0, 1.5)
  expect notice.within_parts == Map.of_pairs([("city", 0), ("rural", 0)])
}

test "a watched category's missing outcomes are counted as missing" {
  var detector = new_detector(max_watched: 10)
  expect feed(edit detector, 1024, [("city", 2.0), ("city", none), ("rural", 8.0)]) == Told {}
  told = feed(edit detector, 1000, [("city", 5.0), ("city", none), ("rural", 5.0)])
  [city] = told.categories.filter(notice => notice.category == "city") else panic("one notice")
  expect (city.earliest_start, city.latest_start) == (3022, 3117)
  expect outline(city.before) == (0, 3069, 1024, 1023, 2)
  expect outline(city.after) == (3070, 3693, 208, 208, 5)
}

test "a place goes to the first known outcome, and not to a missing or refused one" {
  var detector = new_detector(max_watched: 1)
  expect feed(edit detector, 1, [("isle", none)]) == Told {}
  expect detector.push_and_watch(0.0 / 0.0, 1.0, "moor") fails :prediction_not_finite
  told = feed_hidden_change(edit detector)
  expect told.overall == []
  expect told.categories.map(notice => (notice.category, notice.after.last_case))
    == [("city", 2463)]
  expect starts(detector) == [("city", 1)] and detector.unwatched_count() == 2024
}

test "one push can give both an overall notice and a category's" {
  var detector = new_detector(max_watched: 10)
  expect feed(edit detector, 1024, [("city", 2.0)]) == Told {}
  told = feed(edit detector, 1000, [("city", 6.0)])
  expect told.overall.map(notice => (notice.after.last_case, notice.change)) == [(1231, 4)]
  expect told.categories.map(notice => (notice.after.last_case, notice.change)) == [(1231, 4)]
}

test "an overall notice drops nothing from the categories, whose own notices come later" {
  var detector = new_detector(max_watched: 10)
  expect feed(edit detector, 1024, [("a", 2.0), ("b", 2.0), ("c", 2.0)]) == Told {}
  told = feed(edit detector, 1000, [("a", 3.0), ("b", 3.0), ("c", 3.0)])
  expect told.overall.map(notice => notice.within) == [1]
  expect told.categories.map(notice => (notice.after.last_case, notice.change))
    == [(3693, 1), (3694, 1), (3695, 1)]
  expect told.categories.map(notice => notice.before.first_case) == [0, 1, 2]
}

test "watched categories are listed in order of name, with their cases since the watch began" {
  var detector = new_detector(max_watched: 4)
  _ = feed(edit detector, 1, [("city", none), ("rural", 8.0), ("city", 900.0), ("city", none)])
  _ = feed(edit detector, 1, [("Zoo", 1.0), ("", 1.0), ("isle", 1.0), ("isle", none)])
  expect starts(detector) == [("", 5), ("Zoo", 4), ("city", 2), ("rural", 1)]
  expect detector.watched()[2].summary
    == Summary { scored: 1, missing: 1, capped: 1, mean_error: 60 }
  expect detector.unwatched_count() == 1
}

test "each category has its own silent drop" {
  var detector = new_detector(max_watched: 10)
  for (count, error) in two_bursts_then_fall {
    expect feed(edit detector, count, [("city", error), ("rural", 8.0)]).categories == []
  }

  [city, rural] = detector.watched() else panic("two are watched")
  expect city.last_silent_drop.map(outline) == (0, 4606, 2304, 0, 5.23)
  expect city.summary == Summary { scored: 7903, missing: 0, capped: 0, mean_error: 1 }
  expect rural.last_silent_drop is none
  expect rural.summary == Summary { scored: 10_207, missing: 0, capped: 0, mean_error: 8 }
}

test "a released place is free for another category" {
  var detector = new_detector(max_watched: 1)
  _ = feed(edit detector, 1, [("isle", none)])
  _ = feed_hidden_change(edit detector)
  watched = detector.watched()
  expect not detector.release("rural")
  expect detector.watched() == watched

  expect detector.release("city")
  expect feed(edit detector, 1, [("rural", 5.0)]) == Told {}
  expect starts(detector) == [("rural", 4049)] and detector.unwatched_count() == 2024
}

test "a released category's past is forgotten, though the overall window keeps it" {
  var detector = new_detector(max_watched: 10)
  expect feed(edit detector, 1024, [("city", 2.0)]) == Told {}
  expect detector.release("city")
  told = feed(edit detector, 1000, [("city", 6.0)])
  expect told.overall.map(notice => (notice.after.last_case, notice.change)) == [(1231, 4)]
  expect told.categories == []
  expect starts(detector) == [("city", 1024)]
  expect detector.watched()[0].summary
    == Summary { scored: 1000, missing: 0, capped: 0, mean_error: 6 }
}
