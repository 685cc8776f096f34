// What the tests of a whole detector share.

import ../drift { Detector, Settings }
import ../src/cut { MinCases }
import ../src/notice { Notice, Side }
import ../src/places { Places }
import ../src/scoring { Amount }
import ../src/watches { CategoryNotice }

pub fn new_detector(
  min_cases: MinCases = 200,
  max_watched: u64 = 0,
  decimal_places: Places = 3,
) -> Detector {
  Detector.new(Settings { error_cap: 60.0, min_cases, max_watched, decimal_places })
}

// The notices that some cases gave.
pub data Told { overall: List<Notice> = [], categories: List<CategoryNotice> = [] }

// Pushes `rounds` rounds, each with one case for each category and error in `round`. An error of
// none is missing. Checks that each notice ends at the case that gave it.
pub fn feed(edit detector: Detector, rounds: Size, round: [(Str, F64?)]) -> Told {
  var told = Told {}
  for _ in 0..rounds {
    for (category, error) in round {
      number = detector.case_count()
      notices = detector.push_and_watch(30.0, error.map(late => 30.0 + late), category)
      if notices.overall is some(notice) {
        expect notice.after.last_case == number
        told.overall.push(notice)
      }

      if notices.category is some(notice) {
        expect notice.after.last_case == number and notice.category == category
        told.categories.push(notice)
      }
    }
  }

  told
}

// A number of cases in the city that all have the same error.
pub type Run = (Size, F64)

pub fn feed_runs(edit detector: Detector, runs: [Run]) -> Told {
  var told = Told {}
  for (count, error) in runs {
    more = feed(edit detector, count, [("city", error)])
    told.overall.extend(more.overall)
    told.categories.extend(more.categories)
  }

  told
}

// Returns the notices that a new detector gives for those runs.
pub fn notices_for(runs: [Run], min_cases: MinCases = 200) -> List<Notice> {
  var detector = new_detector(min_cases)
  feed_runs(edit detector, runs).overall
}

// Does the same with the city watched, and checks that its notices agree with the overall ones.
pub fn watched_notices_for(runs: [Run], places: Places) -> List<Notice> {
  var detector = new_detector(max_watched: 1, decimal_places: places)
  told = feed_runs(edit detector, runs)
  expect told.categories.map(own => (own.before, own.after, own.earliest_start, own.latest_start))
    == told.overall.map(all => (all.before, all.after, all.earliest_start, all.latest_start))
  told.overall
}

pub fn repeated(day: [Run], times: Size) -> List<Run> {
  var runs = List<Run>()
  for _ in 0..times { runs.extend(day) }
  runs
}

// Returns `times` days, in which every error from case number `start` on is multiplied by `factor`.
pub fn scaled_days(day: [Run], times: Size, start: Size, factor: F64) -> List<Run> {
  errors = repeated(day, times).flat_map(((count, error)) => List.filled(count, error))
  List.filled_by(errors.size, at => (Size(1), errors[at] * if at < start { 1.0 } else { factor }))
}

// The bursts hide the fall, and cases 0 to 2303 are dropped with no notice.
pub const two_bursts_then_fall: List<Run> = [
  (1710, 2.0),
  (48, 60.0),
  (367, 2.0),
  (82, 60.0),
  (8000, 1.0),
]

pub fn holds_start(notice: Notice, start: Int) -> Bool {
  notice.earliest_start <= start <= notice.latest_start
}

// Returns the older mean, the newer mean and the change.
pub fn means(notice: Notice) -> (Amount, Amount, Amount) {
  (notice.before.mean_error, notice.after.mean_error, notice.change)
}

// Returns a side's first and last case, its scored and missing counts, and its mean.
pub fn outline(side: Side) -> (Size, Size, Size, Size, Amount) {
  (side.first_case, side.last_case, side.scored, side.missing, side.mean_error)
}

// These are the ranges of generated inputs.
pub type Seed = Int where 0 <= it < 1_000_000
pub type BurstLength = Size where 1 <= it <= 100
pub type BurstError = Size where it <= 60
pub type FewerPlaces = Int where 0 <= it <= 2
pub type SmallMinimum = Int where 1 <= it <= 150
