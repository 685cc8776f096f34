// Runs whole streams through a detector, and compares its notices with the cases themselves.

import random
import ../drift { Detector, Settings }
import ../src/notice { Notice, Side, Summary }
import ../src/places { Places }
import ../src/scoring { Amount }
import ./helpers { Seed, SmallMinimum }

// The error is in thousandths, and isn't capped yet.
data Case { category: Text, error: Int? }

// A run of cases whose errors are skewed, as delays are. Hard cases' are four times as large.
data Season { length: Size, scale: F64 = 2.0, hard_share: F64 = 0.25, missing_share: F64 = 0.1 }

fn stream(seed: Int, seasons: [Season]) -> List<Case> {
  var rng = random.new(seed), cases = List<Case>()
  for season in seasons {
    for _ in 0..season.length {
      (category, factor) = if rng.chance(season.hard_share) { ("hard", 4.0) } else { ("easy", 1.0) }
      error = (-(1.0 - rng.float()).ln() * season.scale * factor * 1000.0).to_int()
        else panic("the error is finite")
      cases.push(Case {
        category,
        error: if rng.chance(season.missing_share) { none } else { error },
      })
    }
  }

  cases
}

// Returns the notices that a new detector gives, having compared its summary with a recount.
fn checked_notices(
  cases: [Case],
  min_cases: Int = 200,
  decimal_places: Places = 3,
) -> List<Notice> {
  var detector = Detector.new(Settings { error_cap: 60.0, min_cases, decimal_places })
  var notices = List<Notice>()
  for number, case in cases {
    actual = case.error.map(error => F64(error) / 1000.0)
    notice = detector.push(0.0, actual, case.category) else continue
    expect notice.after.last_case == number
    expect detector.summary() == recount(cases[notice.after.first_case..number + 1])
    notices.push(notice)
  }

  kept = detector.summary()
  expect kept == recount(cases.last_items(kept.scored + kept.missing))
  expect detector.case_count() == cases.size

  notices
}

fn recount(cases: [Case], places: Places = 3) -> Summary {
  errors = cases.filter_map(case => case.error)
  total = Amount.units(errors.sum(error => min(error, 60_000)))
  Summary {
    scored: errors.size,
    missing: cases.size - errors.size,
    capped: errors.count(error => error > 60_000),
    mean_error: if errors.is_empty() {
      none
    } else {
      total.div_to_places(errors.size, places, :half_up)
    },
  }
}

fn expect_exact(side: Side, all_cases: [Case], places: Places = 3) {
  cases = all_cases[side.first_case..side.last_case + 1]
  expect recount(cases, places) == Summary {
    scored: side.scored,
    missing: side.missing,
    capped: side.capped,
    mean_error: side.mean_error,
  }

  groups = cases.group_by(case => case.category)
  expect side.categories.size == groups.size
  for name, group in groups { expect side.categories.get(name) == recount(group, places) }
}

// Works out the part of a change that's within categories, in thousandths, as README.md describes.
fn plain_within(older: [Case], newer: [Case]) -> F64 {
  var within = 0.0, newer_shift = 0.0, gone_share = 0.0, arrived_share = 0.0, matched = 0
  for name in ["easy", "hard"] {
    (old_share, old_mean) = share_and_mean(older, name)
    (new_share, new_mean) = share_and_mean(newer, name)
    if new_share == 0.0 {
      gone_share += old_share
    } else if old_share == 0.0 {
      arrived_share += new_share
    } else {
      within += (new_mean - old_mean) * (old_share + new_share) / 2.0
      newer_shift += (new_mean - old_mean) * new_share
      matched += newer.count(case => case.category == name and case.error is not none)
    }
  }

  if matched < 32 { return within + newer_shift * gone_share / 2.0 }
  within + newer_shift / (1.0 - arrived_share) * (gone_share + arrived_share) / 2.0
}

fn share_and_mean(cases: [Case], name: Str) -> (F64, F64) {
  errors = cases.filter(case => case.category == name).filter_map(case => case.error)
  share = F64(errors.size) / F64(cases.count(case => case.error is not none))
  (share, F64(errors.sum(error => min(error, 60_000))) / F64(errors.size))
}

test "every notice agrees with a recount of the cases" (seed: Seed, min_cases: SmallMinimum) {
  (places, step) = each((3, 1), (2, 10), (1, 100), (0, 1000))
  var rng = random.new(seed)
  var seasons: List<Season> = [
    Season { length: 400, scale: 0.1 },
    Season { length: 400, scale: 20.0 },
  ]
  for _ in 0..4 {
    seasons.push(Season {
      length: rng.below(500),
      scale: 20.0 * rng.float(),
      hard_share: F64(rng.below(3)) / 2.0,
      missing_share: F64(rng.below(4)) / 3.0,
    })
  }

  cases = stream(seed, seasons)
  notices = checked_notices(cases, min_cases, places)
  expect not notices.is_empty()

  var first_kept = 0
  for notice in notices {
    expect_exact(notice.before, cases, places)
    expect_exact(notice.after, cases, places)
    expect min(notice.before.scored, notice.after.scored) >= min_cases
    expect notice.within + notice.mix == notice.after.mean_error - notice.before.mean_error
    expect notice.change != 0 and notice.change == notice.within + notice.mix

    parts = notice.within_parts.values().map(part => part.units)
    expect parts.sum() == notice.within.units and parts.all(part => part % step == 0)

    within = plain_within(
      cases[notice.before.first_case..notice.after.first_case],
      cases[notice.after.first_case..notice.after.last_case + 1],
    )
    expect (F64(notice.within.units) - within).abs() <= 1.501 * F64(step)
    expect first_kept
      <= notice.before.first_case
      <= notice.earliest_start
      <= notice.before.last_case
    expect notice.before.last_case + 1 == notice.after.first_case
    expect notice.after.first_case <= notice.latest_start <= notice.after.last_case
    first_kept = notice.after.first_case
  }
}

fn window_start(detector: Detector) -> Int {
  kept = detector.summary()
  detector.case_count() - kept.scored - kept.missing
}

test "the last silent drop is exactly the latest cases to leave the window with no notice" (
  seed: Seed,
) {
  // The first burst is large enough to be dropped, and the others may not be.
  var rng = random.new(seed)
  var seasons: List<Season> = [
    Season { length: 100, scale: 0.1 },
    Season { length: 32, scale: 10_000.0, missing_share: 0.0 },
    Season { length: 800, scale: 0.1 },
  ]
  for _ in 0..3 {
    calm = Season { length: 400, scale: 0.05 * F64(1 + rng.below(3)) }
    seasons.append([calm, Season { length: 10 + rng.below(23), scale: 100.0 }, calm, calm, calm])
  }

  cases = stream(seed, seasons)
  var detector = Detector.new(Settings { error_cap: 60.0, min_cases: 64 })
  var last_cut = 0, dropped: Side? = none
  for case in cases {
    was_first = window_start(detector)
    if detector.push(0.0, case.error.map(error => F64(error) / 1000.0), case.category)
        is some(notice) {
      last_cut = notice.after.first_case
    } else if window_start(detector) > was_first {
      side = detector.last_silent_drop() else panic("cases were dropped")
      expect side.first_case == last_cut and side.last_case + 1 == window_start(detector)
      expect_exact(side, cases)
      dropped = side
    }

    expect detector.last_silent_drop() == dropped
  }

  expect dropped is not none
}

// What a notice says of the known outcomes, which is all but its case numbers and missing counts.
fn findings(notice: Notice) -> (Amount, Amount, Size, Size) {
  (notice.within, notice.mix, notice.before.scored, notice.after.scored)
}

test "the same changes are found with the missing outcomes left out" (
  seed: Seed,
  min_cases: SmallMinimum,
) {
  var rng = random.new(seed)
  var seasons: List<Season> = [Season { length: 400, scale: 0.1 }]
  for _ in 0..4 {
    seasons.push(Season { length: rng.below(500), scale: 20.0 * rng.float() })
    seasons.push(Season { length: rng.below(2000), missing_share: 1.0 - F64(rng.below(3)) / 20.0 })
  }

  cases = stream(seed, seasons)
  known = cases.filter(case => case.error is not none)
  expect checked_notices(cases, min_cases).map(findings)
    == checked_notices(known, min_cases).map(findings)
}

test "noise isn't reported" {
  expect checked_notices(stream(each(0..10), [Season { length: 20_000 }])) == []
}

test "short bursts aren't reported, then or later" {
  (calm, burst) = (Season { length: 1000 }, Season { length: each(10, 100), scale: 100.0 })
  expect checked_notices(stream(each(0..10), [calm, burst, calm, burst, Season { length: 10_000 }]))
    == []
}

test "a step is reported once and soon, with its start and its cause" {
  steps = [
    (Season { length: 3000, scale: 4.0 }, true),
    (Season { length: 3000, scale: 0.5 }, true),
    (Season { length: 3000, hard_share: 0.9 }, false),
  ]

  var widths = List<Int>()
  for (next, is_within) in steps {
    for seed in 0..10 {
      cases = stream(seed, [Season { length: 3000 }, next])
      [notice] = checked_notices(cases) else panic("one notice")
      expect notice.earliest_start <= 3000 <= notice.latest_start
      expect recount(cases[notice.earliest_start..notice.latest_start + 1]).scored <= 47 * 16
      expect notice.after.last_case < 4000
      expect (notice.within.abs() > notice.mix.abs()) == is_within
      widths.push(notice.latest_start - notice.earliest_start)
    }
  }

  // A range's ends are fewer than 800 cases apart, but for one, whose buckets' edges make it 831.
  // So the next widest and the typical one are held to tighter limits.
  widths.sort()
  expect widths[29] < 832 and widths[28] < 544 and widths[15] < 208
}

test "a step that follows a burst is reported, and never the wrong way" {
  (calm, next) = (Season { length: 2000 }, Season { length: 5000, scale: each(0.5, 6.0) })
  burst = Season { length: each(20, 100), scale: 100.0 }
  pause = Season { length: each(0, 150, 600) }
  notices = checked_notices(stream(each(0..4), [calm, burst, pause, next]))
  expect not notices.is_empty()
  expect notices.all(notice => (notice.within > 0) == (next.scale > calm.scale))
}

test "a step long after a burst is reported as if there had been none" {
  (calm, burst) = (Season { length: 1000 }, Season { length: 100, scale: 100.0 })
  seasons = [calm, burst, Season { length: 3000 }, Season { length: 3000, scale: each(0.5, 4.0) }]
  notices = checked_notices(stream(each(0..10), seasons))
  expect notices.size == 1
  notice = notices[0]
  expect notice.before.first_case >= 1100
  expect notice.earliest_start <= 4100 <= notice.latest_start
  expect notice.after.last_case < 5100
}

test "a rise soon after a large fall is nearly always reported amid mild noise" {
  set_time_limit(120s)
  reported = List.filled_by(100, seed => {
    var rng = random.new(seed), cases = List<Case>()
    for (count, level) in [(1000, 50.0), (600, 2.0), (20_000, 3.0)] {
      for _ in 0..count {
        cases.push(Case {
          category: "city",
          error: (level * (800.0 + 400.0 * rng.float())).to_int(),
        })
      }
    }

    checked_notices(cases)
      .any(notice => notice.change > 0 and notice.earliest_start <= 1600 <= notice.latest_start)
  })

  expect reported.count(is_reported => is_reported) >= 95
}

test "a slow decay is reported as rises" {
  seasons = List.filled_by(100, at => Season { length: 100, scale: 2.0 + F64(at) / 50.0 })
  notices = checked_notices(stream(each(0..10), seasons))
  expect not notices.is_empty() and notices.all(notice => notice.within > 0)
}
