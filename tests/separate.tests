// Compares a detector that watches categories with a separate plain detector for each of them, and
// with one for the whole stream.

import random
import ../drift { Detector, Notices, Settings }
import ../src/notice { Side }
import ../src/places { Places }
import ../src/watches { CategoryNotice, WatchedCategory }
import ./helpers { FewerPlaces, Seed, SmallMinimum }

// `numbers` has the whole stream's number for each case that the detector was pushed.
data Separate { detector: Detector, numbers: List<Size> = [] }

fn Separate.renumbered(self, side: Side) -> Side {
  Side { ..side, first_case: @numbers[side.first_case], last_case: @numbers[side.last_case] }
}

data Model {
  settings: Settings,
  limit: Size,
  whole: Detector,
  places: Map<Text, Separate> = Map(),
  unwatched: Size = 0,
}

fn Model.push(edit self, error: F64?, category: Str) -> Notices {
  number = @whole.case_count()
  overall = @whole.push(0.0, error, category)
  if error is not none and not @places.has(category) {
    if @places.size < @limit {
      @places[category] = Separate { detector: Detector.new(@settings) }
    } else {
      @unwatched += 1
    }
  }

  edit own = @places.get(category) else return Notices { overall, category: none }
  own.numbers.push(number)
  notice = own.detector.push(0.0, error, category) else return Notices { overall, category: none }
  Notices {
    overall,
    category: CategoryNotice {
      category,
      change: notice.change,
      earliest_start: own.numbers[notice.earliest_start],
      latest_start: own.numbers[notice.latest_start],
      before: own.renumbered(notice.before),
      after: own.renumbered(notice.after),
    },
  }
}

fn Model.watched(self) -> List<WatchedCategory> {
  @places.keys().sorted().map(category => {
    own = @places[category]
    WatchedCategory {
      category,
      since: own.numbers[0],
      summary: own.detector.summary(),
      last_silent_drop: own.detector.last_silent_drop().map(side => own.renumbered(side)),
    }
  })
}

const zones: List<Text> = ["rural", "city", "moor", "isle"]

// How many notices and silent drops of categories were compared.
data Seen { notices: Size = 0, drops: Size = 0 }

// Each season changes one zone's share, its missing outcomes or its errors, or gives it a burst.
fn compare(seed: Int, limit: Size, min_cases: Int, decimal_places: Places = 3) -> Seen {
  settings = Settings { error_cap: 60.0, min_cases, significance: 0.02, decimal_places }
  var model = Model { settings, limit, whole: Detector.new(settings) }
  var detector = Detector.new(Settings { ..settings, max_watched: u64(limit) })
  var rng = random.new(seed), seen = Seen {}
  var mix = [0, 0, 1, 1, 2, 3], levels = [8.0, 2.0, 4.0, 1.0], missing = [0.0, 0.1, 0.5, 0.0]
  for _ in 0..12 {
    var burst = 0
    changed = rng.below(zones.size)
    match rng.below(6) {
      0 => mix[rng.below(mix.size)] = changed
      1 => missing[changed] = F64(rng.below(3)) / 2.0
      2 => expect detector.release(zones[changed])
        == (model.places.swap_remove(zones[changed]) is not none)
      3 => burst = 10 + rng.below(20)
      else => levels[changed] = 20.0 * rng.float()
    }

    for _ in 0..rng.below(1000) {
      zone = mix[rng.below(mix.size)]
      is_burst = zone == changed and burst > 0
      if is_burst { burst -= 1 }
      size = if is_burst { 900.0 } else { levels[zone] * (0.5 + rng.float()) }
      error: F64? = if rng.chance(missing[zone]) { none } else { size }
      if rng.chance(0.01) {
        expect detector.push_and_watch(0.0 / 0.0, error, zones[zone]) fails :prediction_not_finite
      }

      notices = detector.push_and_watch(0.0, error, zones[zone])
      expect notices == model.push(error, zones[zone])
      if notices.category is not none { seen.notices += 1 }
    }

    expect detector.watched() == model.watched()
    expect detector.unwatched_count() == model.unwatched
    expect detector.summary() == model.whole.summary()
    expect detector.last_silent_drop() == model.whole.last_silent_drop()
    seen.drops += detector.watched().count(watched => watched.last_silent_drop is not none)
  }

  seen
}

type Limit = Size where it <= 5

test "each watch is as a separate detector would be, and the overall window is left alone" (
  seed: Seed,
  limit: Limit,
  min_cases: SmallMinimum,
) {
  _ = compare(seed, limit, min_cases)
}

test "the same holds with fewer decimal places" (seed: Seed, limit: Limit, places: FewerPlaces) {
  _ = compare(seed, limit, 64, places)
}

test "those streams give categories both notices and silent drops" {
  seen = List.filled_by(10, seed => compare(seed, 3, 64))
  expect seen.count(one => one.notices > 0) >= 5 and seen.count(one => one.drops > 0) >= 3
}
