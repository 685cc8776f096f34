// Gives notices to a chosen number of decimal places.

import random
import ../drift { Detector, Settings }
import ../src/notice { Notice, Side, Summary }
import ../src/places { Places }
import ../src/scoring { Amount }
import ../src/watches { CategoryNotice }

// A detector, and the notices that it has given.
data Job { detector: Detector, overall: List<Notice> = [], categories: List<CategoryNotice> = [] }

fn new_job(decimal_places: Places, max_watched: u64 = 0) -> Job {
  Job { detector: Detector.new(Settings { error_cap: 60.0, max_watched, decimal_places }) }
}

// Pushes `rounds` rounds of some categories and errors. An error of none is missing.
fn Job.feed(edit self, rounds: Size, round: [(Str, F64?)]) {
  for _ in 0..rounds {
    for (category, error) in round {
      notices = @detector.push_and_watch(0.0, error, category)
      if notices.overall is some(notice) { @overall.push(notice) }
      if notices.category is some(notice) { @categories.push(notice) }
    }
  }
}

// Returns the older mean, the newer mean and the change.
fn means(notice: Notice) -> (Amount, Amount, Amount) {
  (notice.before.mean_error, notice.after.mean_error, notice.change)
}

fn city_side(first_case: Size, last_case: Size, mean_error: Amount) -> Side {
  scored = last_case - first_case + 1
  categories: Map<Text, Summary> =
    Map.of_pairs([("city", Summary { scored, missing: 0, capped: 0, mean_error })])
  Side { first_case, last_case, scored, missing: 0, capped: 0, mean_error, categories }
}

test "both kinds of notice are rounded, while the summary and the list keep three places" {
  var job = new_job(1, max_watched: 10)
  job.feed(1024, [("city", 2.04)])
  job.feed(1000, [("city", 6.24)])

  (before, after) = (city_side(0, 1023, 2.0), city_side(1024, 1231, 6.2))
  (earliest_start, latest_start) = (1008, 1039)
  expect job.overall == [
    Notice {
      change: 4.2,
      within: 4.2,
      within_parts: Map.of_pairs([("city", 4.2)]),
      mix: 0,
      earliest_start,
      latest_start,
      before,
      after,
    },
  ]
  expect job.categories == [
    CategoryNotice { category: "city", change: 4.2, earliest_start, latest_start, before, after },
  ]

  kept = Summary { scored: 1000, missing: 0, capped: 0, mean_error: 6.24 }
  expect job.detector.summary() == kept
  expect job.detector.watched().map(watched => watched.summary) == [kept]
}

test "a mean's half goes up" {
  var job = new_job(1)
  job.feed(1024, [("city", 2.25)])
  job.feed(1000, [("city", 6.25)])
  expect job.overall.map(means) == [(2.3, 6.3, 4)]
}

test "a mean isn't rounded to thousandths first" {
  places = each(1, 3)
  var job = new_job(places)
  job.feed(512, [("city", 2.049), ("city", 2.05)])
  job.feed(500, [("city", 6.049), ("city", 6.05)])
  expect job.overall.map(means) == [if places == 1 { (2, 6, 4) } else { (2.05, 6.05, 4) }]
}

test "errors are still measured to a thousandth" {
  var job = new_job(0)
  job.feed(256, [("city", 1.4), ("city", 1.4), ("city", 1.4), ("city", 2.4)])
  job.feed(250, [("city", 5.4), ("city", 5.4), ("city", 5.4), ("city", 6.4)])
  expect job.overall.map(means) == [(2, 6, 4)] and job.overall[0].after.last_case == 1231
  expect job.detector.summary().mean_error == 5.65
}

test "the contributions, the parts and the categories' means are rounded" {
  var job = new_job(1)
  job.feed(1024, [("city", 2.0)])
  job.feed(500, [("city", 3.23), ("isle", 11.23)])
  [notice] = job.overall else panic("one notice")
  expect (notice.change, notice.within, notice.mix) == (5.2, 1.2, 4)
  expect notice.within_parts == Map.of_pairs([("city", 0.9), ("isle", 0.3)])
  expect notice.after.last_case == 1231 and notice.after.mean_error == 7.2
  expect notice.after.categories["city"].mean_error == 3.2
  expect notice.after.categories["isle"].mean_error == 11.2
}

test "a category with no known outcome still has no mean" {
  var job = new_job(2)
  job.feed(1024, [("city", 8.441), ("isle", none)])
  job.feed(1000, [("city", 2.122), ("isle", none)])
  [notice] = job.overall else panic("one notice")
  expect notice.after.last_case == 2462 and means(notice) == (8.44, 2.12, -6.32)
  expect (notice.within, notice.mix) == (-6.32, 0)
  expect notice.within_parts == Map.of_pairs([("city", -6.32), ("isle", 0)])
  expect notice.before.categories["isle"].mean_error is none
  expect notice.after.categories["isle"].mean_error is none
}

test "a stretch that's dropped with no notice keeps three places" {
  var job = new_job(0, max_watched: each(0, 1))
  for (count, error) in [(1710, 2.0), (48, 60.0), (367, 2.0), (82, 60.0), (8000, 1.0)] {
    job.feed(count, [("city", error)])
  }

  expect job.overall == [] and job.categories == []
  dropped = city_side(0, 2303, 5.23)
  expect job.detector.last_silent_drop() == dropped
  expect job.detector.watched().all(watched => watched.last_silent_drop == dropped)
}

test "a change that's too small to show is held back, and reported once it has grown" {
  var job = new_job(0, max_watched: 1)
  job.feed(1024, [("city", 2.0)])
  job.feed(1024, [("city", 2.4)])
  expect job.overall == [] and job.categories == []
  kept = Summary { scored: 2048, missing: 0, capped: 0, mean_error: 2.2 }
  expect job.detector.summary() == kept and job.detector.watched()[0].summary == kept

  // The notice is of the step that shows, and its older side has both of the levels before.
  job.feed(1024, [("city", 2.8)])
  expect job.overall.map(means) == [(2, 3, 1)]
  expect job.overall.map(notice => (notice.before.first_case, notice.after.first_case))
    == [(0, 2048)]
  expect job.categories.map(notice => notice.change) == [1]
}

test "a held change is reported from its own start if its mean comes to show with no clear step" {
  var job = new_job(0)
  job.feed(2048, [("city", 0.0), ("city", 4.0)])
  job.feed(600, [("city", 0.45), ("city", 4.45)])
  expect job.overall == []
  job.feed(4000, [("city", 0.55), ("city", 4.55)])
  expect job.overall.map(means) == [(2, 3, 1)] and holds_start(job.overall[0], 4096)
}

test "a step that comes too soon after a held change to have a baseline isn't lost" {
  [notice] = job_after(0, [(2605, 2.2), (199, 1.771), (4000, 2.6)]).overall else panic("one notice")
  expect means(notice) == (2, 3, 1) and holds_start(notice, 2804)
}

// Pushes runs of errors in one watched category, whose notices have to agree with the overall ones.
fn job_after(places: Places, runs: [(Size, F64)]) -> Job {
  var job = new_job(places, max_watched: 1)
  for (count, error) in runs { job.feed(count, [("city", error)]) }
  expect job.categories.map(own => (own.before, own.after, own.earliest_start, own.latest_start))
    == job.overall.map(all => (all.before, all.after, all.earliest_start, all.latest_start))
  job
}

fn holds_start(notice: Notice, start: Int) -> Bool {
  notice.earliest_start <= start <= notice.latest_start
}

test "a long hold doesn't hide a rise in whole numbers, or its end" {
  set_time_limit(120s)
  job = job_after(0, [(50_000, 1.6), (50_000, 2.4), (2000, 4.8), (200_000, 2.4)])
  expect job.overall.map(means) == [(2, 5, 3), (5, 2, -3)]
  expect holds_start(job.overall[0], 100_000) and holds_start(job.overall[1], 102_000)
}

test "a long hold doesn't hide a rise in tenths, or its end" {
  job = job_after(1, [(20_000, 1.96), (20_000, 2.04), (1000, 2.24), (100_000, 2.04)])
  expect job.overall.map(means) == [(2, 2.2, 0.2), (2.2, 2, -0.2)]
  expect holds_start(job.overall[0], 40_000) and holds_start(job.overall[1], 41_000)
}

test "the change after a long hold is reported once, and soon, with its own start" {
  set_time_limit(120s)
  (length, last_run) = each((8000, (8000, 3.0)), (100_000, (50_000, 3.4)))
  [notice] = job_after(0, [(length, 1.6), (length, 2.4), last_run]).overall else panic("one notice")
  expect means(notice) == (2, 3, 1) and notice.after.last_case < 2 * length + 1000
  expect holds_start(notice, 2 * length) and not holds_start(notice, length + 1000)
}

test "a long change of less than a thousandth doesn't hide the next one" {
  var job = new_job(3)
  job.feed(20_000, [("city", 2.0)])
  job.feed(10_000, [("city", 2.0), ("city", 2.001)])
  job.feed(300, [("city", 2.003)])
  expect job.overall.map(means) == [(2, 2.003, 0.003)] and holds_start(job.overall[0], 40_000)
}

fn expect_nothing_dropped(job: Job, kept: Summary) {
  [watched] = job.detector.watched() else panic("one watch")
  expect job.detector.summary() == kept and job.detector.last_silent_drop() is none
  expect watched.summary == kept and watched.last_silent_drop is none
}

test "nothing is dropped for a change that's held back" {
  (places, count, error, mean_error): (Places, Size, F64, Amount) =
    each((0, 7000, 2.4, 2.35), (0, 100_000, 2.4, 2.396), (1, 20_000, 2.04, 2.038))
  job = job_after(places, [(1000, 2.0), (count, error)])
  expect job.overall == []
  expect_nothing_dropped(job, Summary { scored: 1000 + count, missing: 0, capped: 0, mean_error })
}

test "a small change is reported if its means round apart" {
  var job = new_job(0)
  job.feed(1024, [("city", 2.4)])
  job.feed(1000, [("city", 2.6)])
  expect job.overall.map(means) == [(2, 3, 1)]
}

test "a change in the mix alone is all mix, however the means round" {
  var job = new_job(0)
  job.feed(512, [("city", 1.4), ("rural", 3.4)])
  job.feed(500, [("city", 1.4), ("rural", 3.4), ("rural", 3.4), ("rural", 3.4)])
  [notice] = job.overall else panic("one notice")
  expect (notice.change, notice.within, notice.mix) == (1, 0, 1)
  expect notice.within_parts == Map.of_pairs([("city", 0), ("rural", 0)])
}

test "the bucket that holds a step doesn't keep its two means from rounding apart" {
  lead = each(1536..1552)
  expect job_after(0, [(lead, 2.5), (5000, 3.5)]).overall.map(means) == [(3, 4, 1)]
  expect job_after(0, [(lead, 2.5), (5000, 1.5)]).overall.map(means) == [(3, 2, -1)]
}

type Offset = Int where 0 <= it < 1000
type Length = Size where 400 <= it <= 2000

test "a step of one in the last place is reported, even after one that was held back" (
  first: Offset,
  second: Offset,
  length: Length,
  is_rise: Bool,
) {
  (places, step) = each((2, 10), (1, 100), (0, 1000))

  // The first two levels, in thousandths, both round to 3 steps.
  (lowest, sign) = (step * 5 / 2, if is_rise { 1 } else { -1 })
  (older, newer) = (lowest + first % step, lowest + second % step)
  var job = new_job(places)
  job.feed(1000, [("city", F64(older) / 1000.0)])
  job.feed(length, [("city", F64(newer) / 1000.0)])
  expect job.overall == []

  job.feed(5000, [("city", F64(newer + sign * step) / 1000.0)])
  expect job.overall.size > 0 and job.overall.all(notice => notice.change.units.sign() == sign)
}

// Returns from 400 to 25,600 cases, so that a level may be 64 times as long as its neighbor.
fn drawn_length(edit rng: random.Rng) -> Size { (400 + rng.below(400)) * 2.pow(rng.below(6)) }

type FewerPlaces = Int where 0 <= it <= 2
type Seed = Int where 0 <= it < 1_000_000
type LevelCount = Int where 2 <= it <= 4

test "held changes drop nothing, and the next that shows gets one notice, with its own start" (
  seed: Seed,
  places: FewerPlaces,
  level_count: LevelCount,
  is_rise: Bool,
) {
  set_time_limit(120s)

  // The held levels, in thousandths, all round to 3 steps. The last may be only just beyond them.
  var rng = random.new(seed)
  step = 10.pow(3 - places)
  (lowest, highest) = (step * 5 / 2, step * 7 / 2 - 1)
  held = List.filled_by(level_count, _ => (drawn_length(edit rng), lowest + rng.below(step)))
  beyond = 2 + rng.below(2 * step)
  last_level = if is_rise { highest + beyond } else { lowest - beyond }

  var job = job_after(places, held.map(((count, level)) => (count, F64(level) / 1000.0)))
  start = job.detector.case_count()
  expect job.overall == [] and job.detector.summary().scored == start
  expect_nothing_dropped(job, job.detector.summary())

  job.feed(3000, [("city", F64(last_level) / 1000.0)])
  [notice] = job.overall else panic("one notice")
  expect (notice.change > 0) == is_rise and notice.after.last_case < start + 500
  expect holds_start(notice, start) and notice.latest_start - notice.earliest_start < 100
}

type BurstLength = Size where 1 <= it <= 100
type BurstError = Size where it <= 60

test "a burst doesn't make a held change show" (
  first: Offset,
  second: Offset,
  calm: Length,
  length: BurstLength,
  burst: BurstError,
) {
  (older, newer) = (F64(1500 + first) / 1000.0, F64(1500 + second) / 1000.0)
  runs: List<(Size, F64)> = [(1000, older), (calm, newer), (length, F64(burst)), (6000, newer)]
  expect job_after(0, runs).overall == []
}
