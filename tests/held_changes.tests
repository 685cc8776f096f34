// Holds back a change that's too small to show, and finds what comes after it.

import random
import ../drift { Detector }
import ../src/notice { Summary }
import ../src/places { Places }
import ../src/scoring { Amount }
import ./helpers {
  BurstError, BurstLength, FewerPlaces, Run, Seed, Told, feed, feed_runs, holds_start, means,
  new_detector, watched_notices_for,
}

type Offset = Int where 0 <= it < 1000
type Length = Size where 400 <= it <= 2000
type LevelCount = Int where 2 <= it <= 4

fn expect_nothing_dropped(detector: Detector, kept: Summary) {
  [watched] = detector.watched() else panic("one watch")
  expect detector.summary() == kept and detector.last_silent_drop() is none
  expect watched.summary == kept and watched.last_silent_drop is none
}

// Returns from 400 to 25,600 cases, so that a level may be 64 times as long as its neighbor.
fn drawn_length(edit rng: random.Rng) -> Size { (400 + rng.below(400)) * 2.pow(rng.below(6)) }

test "a change that's too small to show is held back, and reported once it has grown" {
  var detector = new_detector(max_watched: 1, decimal_places: 0)
  expect feed_runs(edit detector, [(1024, 2.0), (1024, 2.4)]) == Told {}
  expect_nothing_dropped(detector, Summary { scored: 2048, missing: 0, capped: 0, mean_error: 2.2 })

  // The notice is of the step that shows, and its older side has both of the levels before.
  told = feed(edit detector, 1024, [("city", 2.8)])
  expect told.overall.map(means) == [(2, 3, 1)]
  expect told.overall.map(notice => (notice.before.first_case, notice.after.first_case))
    == [(0, 2048)]
  expect told.categories.map(notice => notice.change) == [1]
}

test "a held change is reported from its own start if its mean comes to show with no clear step" {
  var detector = new_detector(decimal_places: 0)
  expect feed(edit detector, 2048, [("city", 0.0), ("city", 4.0)]) == Told {}
  expect feed(edit detector, 600, [("city", 0.45), ("city", 4.45)]) == Told {}
  notices = feed(edit detector, 4000, [("city", 0.55), ("city", 4.55)]).overall
  expect notices.map(means) == [(2, 3, 1)] and holds_start(notices[0], 4096)
}

test "a step that comes too soon after a held change to have a baseline isn't lost" {
  notices = watched_notices_for([(2605, 2.2), (199, 1.771), (4000, 2.6)], 0)
  expect notices.map(means) == [(2, 3, 1)] and holds_start(notices[0], 2804)
}

test "a long hold doesn't hide a rise in whole numbers, or its end" {
  set_time_limit(120s)
  notices = watched_notices_for([(50_000, 1.6), (50_000, 2.4), (2000, 4.8), (200_000, 2.4)], 0)
  expect notices.map(means) == [(2, 5, 3), (5, 2, -3)]
  expect holds_start(notices[0], 100_000) and holds_start(notices[1], 102_000)
}

test "a long hold doesn't hide a rise in tenths, or its end" {
  notices = watched_notices_for([(20_000, 1.96), (20_000, 2.04), (1000, 2.24), (100_000, 2.04)], 1)
  expect notices.map(means) == [(2, 2.2, 0.2), (2.2, 2, -0.2)]
  expect holds_start(notices[0], 40_000) and holds_start(notices[1], 41_000)
}

test "the change after a long hold is reported once, and soon, with its own start" {
  set_time_limit(120s)
  (length, last_run) = each((8000, (8000, 3.0)), (100_000, (50_000, 3.4)))
  runs: List<Run> = [(length, 1.6), (length, 2.4), last_run]
  [notice] = watched_notices_for(runs, 0) else panic("one notice")
  expect means(notice) == (2, 3, 1) and notice.after.last_case < 2 * length + 1000
  expect holds_start(notice, 2 * length) and not holds_start(notice, length + 1000)
}

test "a long change of less than a thousandth doesn't hide the next one" {
  var detector = new_detector()
  expect feed(edit detector, 20_000, [("city", 2.0)]) == Told {}
  expect feed(edit detector, 10_000, [("city", 2.0), ("city", 2.001)]) == Told {}
  notices = feed(edit detector, 300, [("city", 2.003)]).overall
  expect notices.map(means) == [(2, 2.003, 0.003)] and holds_start(notices[0], 40_000)
}

test "nothing is dropped for a change that's held back" {
  (places, count, error, mean_error): (Places, Size, F64, Amount) =
    each((0, 7000, 2.4, 2.35), (0, 100_000, 2.4, 2.396), (1, 20_000, 2.04, 2.038))
  var detector = new_detector(max_watched: 1, decimal_places: places)
  expect feed_runs(edit detector, [(1000, 2.0), (count, error)]) == Told {}
  kept = Summary { scored: 1000 + count, missing: 0, capped: 0, mean_error }
  expect_nothing_dropped(detector, kept)
}

test "a step of one in the last place is reported, even after one that was held back" (
  first: Offset,
  second: Offset,
  length: Length,
  is_rise: Bool,
) {
  (places, step) = each((2, 10), (1, 100), (0, 1000))

  // The first two levels, in thousandths, both round to 3 steps.
  (lowest, sign) = (step * 5 / 2, if is_rise { 1 } else { -1 })
  (older, newer) = (lowest + first % step, lowest + second % step)
  var detector = new_detector(decimal_places: places)
  held: List<Run> = [(1000, F64(older) / 1000.0), (length, F64(newer) / 1000.0)]
  expect feed_runs(edit detector, held) == Told {}

  notices = feed(edit detector, 5000, [("city", F64(newer + sign * step) / 1000.0)]).overall
  expect notices.size > 0 and notices.all(notice => notice.change.units.sign() == sign)
}

test "held changes drop nothing, and the next that shows gets one notice, with its own start" (
  seed: Seed,
  places: FewerPlaces,
  level_count: LevelCount,
  is_rise: Bool,
) {
  set_time_limit(120s)

  // The held levels, in thousandths, all round to 3 steps. The last may be only just beyond them.
  var rng = random.new(seed)
  step = 10.pow(3 - places)
  (lowest, highest) = (step * 5 / 2, step * 7 / 2 - 1)
  held = List.filled_by(level_count, _ => (drawn_length(edit rng), lowest + rng.below(step)))
  beyond = 2 + rng.below(2 * step)
  last_level = if is_rise { highest + beyond } else { lowest - beyond }

  var detector = new_detector(max_watched: 1, decimal_places: places)
  runs = held.map(((count, level)) => (count, F64(level) / 1000.0))
  expect feed_runs(edit detector, runs) == Told {}
  start = detector.case_count()
  expect detector.summary().scored == start
  expect_nothing_dropped(detector, detector.summary())

  [notice] =
    feed_runs(edit detector, [(3000, F64(last_level) / 1000.0)]).overall else panic("one notice")
  expect (notice.change > 0) == is_rise and notice.after.last_case < start + 500
  expect holds_start(notice, start) and notice.latest_start - notice.earliest_start < 100
}

test "a burst doesn't make a held change show" (
  first: Offset,
  second: Offset,
  calm: Length,
  length: BurstLength,
  burst: BurstError,
) {
  (older, newer) = (F64(1500 + first) / 1000.0, F64(1500 + second) / 1000.0)
  runs: List<Run> = [(1000, older), (calm, newer), (length, F64(burst)), (6000, newer)]
  expect watched_notices_for(runs, 0) == []
}

test "a burst that comes while a change is held back is dropped with it, and gives no notice" {
  var detector = new_detector(decimal_places: 0)
  expect feed_runs(edit detector, [(1024, 2.0), (1024, 2.4), (96, 60.0), (5000, 2.4)]) == Told {}
  dropped = detector.last_silent_drop() else panic("the burst was dropped")
  expect (dropped.first_case, dropped.last_case, dropped.mean_error) == (0, 2239, 4.686)
  expect detector.summary() == Summary { scored: 4904, missing: 0, capped: 0, mean_error: 2.4 }
}

test "the overall window and a category's each hold a change back, and find the next" {
  var detector = new_detector(max_watched: 2, decimal_places: 0)
  for error in [1.6, 2.4] {
    expect feed(edit detector, 2048, [("city", error), ("city", none), ("rural", 8.0)]) == Told {}
  }

  told = feed(edit detector, 2048, [("city", 6.0), ("city", none), ("rural", 8.0)])
  [notice] = told.overall else panic("one notice")
  expect notice.after.last_case == 12_599 and means(notice) == (5, 7, 2) and notice.within == 2
  expect notice.within_parts == Map.of_pairs([("city", 2), ("rural", 0)])
  expect (notice.before.scored, notice.before.missing) == (8192, 4096)

  [city] = told.categories else panic("one notice")
  expect (city.category, city.after.last_case) == ("city", 12_909)
  expect (city.before.mean_error, city.after.mean_error) == (2, 6)
  expect (city.earliest_start, city.latest_start) == (12_238, 12_333)
  expect detector.last_silent_drop() is none
  expect detector.watched().all(watched => watched.last_silent_drop is none)
}

test "a released category forgets its held change, and the overall window doesn't" {
  var detector = new_detector(max_watched: 1, decimal_places: 0)
  expect feed_runs(edit detector, [(1024, 1.6), (1024, 2.4)]) == Told {}
  expect detector.release("city")
  told = feed_runs(edit detector, [(1024, 2.4), (1000, 5.0)])

  [notice] = told.overall else panic("one notice")
  expect notice.after.last_case == 3279 and means(notice) == (2, 5, 3)
  expect (notice.before.first_case, notice.before.last_case) == (0, 3071)

  [city] = told.categories else panic("one notice")
  expect (city.after.last_case, city.before.mean_error, city.after.mean_error) == (3279, 2, 5)
  expect (city.before.first_case, city.before.last_case) == (2048, 3071)
}

test "a change in the mix is held back too, and the next one is all mix" {
  var detector = new_detector(decimal_places: 0)
  (city, rural): ((Str, F64?), (Str, F64?)) = (("city", 1.0), ("rural", 4.0))
  expect feed(edit detector, 1024, [city, city, city, rural]) == Told {}
  expect feed(edit detector, 2048, [city, city, rural]) == Told {}
  [notice] = feed(edit detector, 500, [city, rural, rural, rural]).overall else panic("one notice")
  expect notice.after.last_case == 10_447 and means(notice) == (2, 3, 1)
  expect (notice.within, notice.mix) == (0, 1)
  expect notice.within_parts == Map.of_pairs([("city", 0), ("rural", 0)])
  expect (notice.before.first_case, notice.before.last_case) == (0, 10_239)
}
