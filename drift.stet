// Finds lasting changes in a stream of prediction errors, and tells worse predictions apart from a
// changed mix of easy and hard cases.

import ./src/detection { detect }
import ./src/grouping { keeps_each_mean }
import ./src/notice { Notice, Side, Summary, side_of, summary_of }
import ./src/scoring { BadCase, Case, score }
import ./src/window { Window }

pub type Settings = detection.Settings

// Watches the errors of one model.
pub type Detector { settings: Settings, window: Window }
  claim every at, case in @window.history { case.number == at }

export fn Detector.new(settings: Settings) -> Detector {
  claim identical(result.settings, settings)
  claim result.window.history.size == 0 and result.window.first_kept() == 0
  claim result.window.silent_drop is none

  Detector { settings, window: Window.new() }
}

// Adds the next case. Give no `actual` if its outcome is missing. If this reveals a lasting change,
// returns a notice of it, and drops the cases from before it. A refused case changes nothing.
export fn Detector.push(edit self, prediction: F64, actual: F64?, category: Str) -> Notice?
    fails BadCase {
  claim fails == (not prediction.is_finite() or (actual is some(x) and not x.is_finite()))
  claim if fails { identical(self, old self) }
  claim identical(@settings, old @settings)

  // The case is recorded once, and as missing exactly when it has no outcome.
  claim if succeeds {
    @window.history
        == old @window.history + [
          Case {
            number: (old self).case_count(),
            score: score(prediction, actual, @settings.error_cap),
            category,
          },
        ]
      and (@window.history.last()?.score is some(:missing)) == (actual is none)
  }

  // A missing outcome is no evidence, so it neither gives a notice nor drops a case.
  claim if succeeds and actual is none {
    result is none and @window.first_kept() == (old @window).first_kept()
  }

  claim if succeeds and result is some(notice) {
    notice.within + notice.mix == notice.change
      and notice.change == notice.after.mean_error - notice.before.mean_error
      and notice.change != 0
  }

  claim if succeeds and result is some(notice) {
    notice.before.scored >= @settings.min_cases and notice.after.scored >= @settings.min_cases
  }

  claim if succeeds and result is some(notice) {
    notice.before.is_exact(@window.history)
      and notice.after.is_exact(@window.history)
      and notice.before.last_case + 1 == notice.after.first_case
      and notice.after.last_case + 1 == @window.history.size
  }

  claim if succeeds and result is some(notice) {
    notice.before.adds_up() and notice.after.adds_up()
  }

  // The model isn't blamed for a change in the mix alone.
  claim if succeeds and result is some(notice) {
    if keeps_each_mean(notice.before.cases(@window.history), notice.after.cases(@window.history)) {
      notice.within == 0
    }
  }

  // The starting range begins in the older side and ends in the newer, so it holds their boundary.
  claim if succeeds and result is some(notice) {
    notice.before.first_case <= notice.earliest_start <= notice.before.last_case
      and notice.after.first_case <= notice.latest_start <= notice.after.last_case
  }

  // A notice covers the whole window, and leaves exactly its newer side there.
  claim if succeeds and result is some(notice) {
    notice.before.first_case == (old @window).first_kept()
      and notice.after.first_case == @window.first_kept()
  }

  // If cases are dropped with no notice, they're the oldest, and four times the minimum remain.
  claim if succeeds and result is none and @window.first_kept() != (old @window).first_kept() {
    @window.first_kept() > (old @window).first_kept()
      and @window.history[@window.first_kept()..].count(case => case.score is not :missing)
        >= 4 * @settings.min_cases
  }

  // Those cases join the last silent drop if it ended just before them, and otherwise replace it.
  // Nothing else changes it.
  claim if succeeds and result is none and @window.first_kept() != (old @window).first_kept() {
    @window.silent_drop is some(dropped)
      and dropped.end() == @window.first_kept()
      and dropped.start == match old @window.silent_drop {
        some(earlier) if earlier.end() == (old @window).first_kept() => earlier.start
        else => (old @window).first_kept()
      }
  } else {
    identical(@window.silent_drop, old @window.silent_drop)
  }

  // A notice ends the stretch, so no case that it described is ever counted as dropped in silence.
  claim if succeeds and result is some(notice) and @window.silent_drop is some(dropped) {
    dropped.end() <= notice.before.first_case < @window.first_kept()
  }

  detect(
    edit @window,
    @case_count(),
    score(prediction, actual, @settings.error_cap),
    category,
    @settings,
  )
}

// Returns how many cases have been accepted, which is also the number that the next one will get.
export fn Detector.case_count(self) -> Size {
  claim result == @window.history.size

  @window.filling.end()
}

// Describes the latest cases, which are those that haven't been dropped.
export fn Detector.summary(self) -> Summary {
  claim result.is_exact(@window.history[@window.first_kept()..])

  summary_of(@window.tally())
}

// Describes the latest unbroken stretch of cases that were dropped with no notice, if there's one.
export fn Detector.last_silent_drop(self) -> Side? {
  claim match @window.silent_drop {
    some(dropped) => result is some(side)
      and side.first_case == dropped.start
      and side.last_case + 1 == dropped.end()
    none => result is none
  }

  claim if result is some(side) { side.is_exact(@window.history) and side.adds_up() }

  side_of(try @window.silent_drop, @window.history)
}
