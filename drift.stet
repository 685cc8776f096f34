// Finds lasting changes in a stream of prediction errors, and tells worse predictions apart from a
// changed mix of easy and hard cases.

import ./src/detection { detect }
import ./src/notice { Notice, Side, Summary, side_of, summary_of }
import ./src/numbering { is_whole_stream }
import ./src/places { all_places }
import ./src/scoring { BadCase, Case, score }
import ./src/settings
import ./src/watches { CategoryNotice, WatchedCategory, Watches }
import ./src/window { Window }

pub type Settings = settings.Settings

// What one case revealed. It may be either of these, both or neither.
pub data Notices {
  // A change in the mean error of all the cases.
  overall: Notice?,
  // A change in the mean error of that case's own category.
  category: CategoryNotice?,
}

// Watches the errors of one model.
pub type Detector { settings: Settings, window: Window, watches: Watches }
  claim is_whole_stream(@window.history)
  claim @watches.follow(@window.history) and @watches.by_name.size <= @settings.max_watched

export fn Detector.new(settings: Settings) -> Detector {
  claim identical(result.settings, settings)
  claim result.window.history.size == 0 and result.window.first_kept() == 0
  claim result.window.silent_drop is none
  claim result.watches.by_name.is_empty() and result.watches.unwatched == 0

  Detector { settings, window: Window.new(), watches: Watches.new() }
}

// Adds the next case. Give no `actual` if its outcome is missing. If this reveals a lasting change,
// returns a notice of it, and drops the cases from before it. A refused case changes nothing.
export fn Detector.push(edit self, prediction: F64, actual: F64?, category: Str) -> Notice?
    fails BadCase {
  // Otherwise a category's notice would be lost, along with the cases that it describes.
  require @settings.max_watched == 0, "use push_and_watch, since max_watched is above 0"
  claim fails == (not prediction.is_finite() or (actual is some(x) and not x.is_finite()))
  claim if fails { identical(self, old self) }

  // It's one call of `push_and_watch` on the same case, so the claims below hold of its notice too.
  claim Detector.push_and_watch.calls.size == 1
  claim before Detector.push_and_watch(_, predicted, outcome, name) {
    identical(predicted, prediction) and identical(outcome, actual) and name == category
  }

  claim if succeeds {
    last Detector.push_and_watch returned notices and identical(result, notices.overall)
  }

  @push_and_watch(prediction, actual, category).overall
}

// Adds the next case as `push` does, and also returns any notice for its category. A category is
// watched from its first known outcome that comes while fewer than `max_watched` are.
export fn Detector.push_and_watch(
  edit self,
  prediction: F64,
  actual: F64?,
  category: Str,
) -> Notices fails BadCase {
  claim fails == (not prediction.is_finite() or (actual is some(x) and not x.is_finite()))
  claim if fails { identical(self, old self) }
  claim identical(@settings, old @settings)

  // The case is recorded once, and as missing exactly when it has no outcome.
  claim if succeeds {
    @window.history
        == old @window.history + [
          Case {
            number: (old @window.history).size,
            score: score(prediction, actual, @settings.error_cap),
            category,
          },
        ]
      and (@window.history.last()?.score is some(:missing)) == (actual is none)
  }

  // A missing outcome is no evidence, so it neither gives a notice nor drops a case.
  claim if succeeds and actual is none {
    result.overall is none
      and result.category is none
      and @window.first_kept() == (old @window).first_kept()
  }

  claim if succeeds and result.overall is some(notice) {
    notice.within + notice.mix == notice.change
      and notice.change == notice.after.mean_error - notice.before.mean_error
      and notice.change != 0
  }

  claim if succeeds and result.overall is some(notice) {
    min(notice.before.scored, notice.after.scored) >= max(@settings.min_cases, 64)
  }

  claim if succeeds and result.overall is some(notice) {
    notice.before.is_exact(@window.history, @settings.decimal_places)
      and notice.after.is_exact(@window.history, @settings.decimal_places)
      and notice.before.last_case + 1 == notice.after.first_case
      and notice.after.last_case + 1 == @window.history.size
  }

  claim if succeeds and result.overall is some(notice) {
    notice.before.adds_up() and notice.after.adds_up()
  }

  claim if succeeds and result.overall is some(notice) { notice.parts_add_up() }

  // No amount in either kind of notice has more places than were asked for.
  claim if succeeds and result.overall is some(notice) {
    notice.has_places(@settings.decimal_places)
  }

  claim if succeeds and result.category is some(notice) {
    notice.has_places(@settings.decimal_places)
  }

  // The model isn't blamed for a change in the mix alone, and nor is a category that didn't move.
  claim if succeeds and result.overall is some(notice) {
    notice.blames_fairly(notice.before.cases(@window.history), notice.after.cases(@window.history))
  }

  // The starting range begins in the older side and ends in the newer, so it holds their boundary.
  claim if succeeds and result.overall is some(notice) {
    notice.before.first_case <= notice.earliest_start <= notice.before.last_case
      and notice.after.first_case <= notice.latest_start <= notice.after.last_case
  }

  // A notice covers the whole window, and leaves exactly its newer side there.
  claim if succeeds and result.overall is some(notice) {
    notice.before.first_case == (old @window).first_kept()
      and notice.after.first_case == @window.first_kept()
  }

  // If cases are dropped with no notice, they're the oldest, and four times the minimum remain.
  claim if succeeds
      and result.overall is none
      and @window.first_kept() != (old @window).first_kept() {
    @window.first_kept() > (old @window).first_kept()
      and @window.history[@window.first_kept()..].count(case => case.score is not :missing)
        >= 4 * @settings.min_cases
  }

  // Those cases join the last silent drop if it ended just before them, and otherwise replace it.
  // Nothing else changes it.
  claim if succeeds
      and result.overall is none
      and @window.first_kept() != (old @window).first_kept() {
    @window.silent_drop is some(dropped)
      and dropped.end() == @window.first_kept()
      and dropped.start == match old @window.silent_drop {
        some(earlier) if earlier.end() == (old @window).first_kept() => earlier.start
        else => (old @window).first_kept()
      }
  } else {
    identical(@window.silent_drop, old @window.silent_drop)
  }

  // A notice ends the stretch, so no case that it described is ever counted as dropped in silence.
  claim if succeeds and result.overall is some(notice) and @window.silent_drop is some(dropped) {
    dropped.end() <= notice.before.first_case < @window.first_kept()
  }

  claim if succeeds {
    @watches.took_case(
      old @watches,
      category,
      actual is not none,
      (old @window.history).size,
      @settings.max_watched,
    )
  }

  // A category's notice comes with one of its own cases, and describes only its watched cases.
  claim if succeeds and result.category is some(notice) {
    notice.category == category
      and notice.after.last_case + 1 == @window.history.size
      and notice.is_exact(@window.history, @settings.decimal_places)
      and notice.is_sound(@settings.min_cases)
      and @watches.by_name.get(category) is some(watch)
      and watch.since <= notice.before.first_case
  }

  (number, case_score) = (@case_count(), score(prediction, actual, @settings.error_cap))
  Notices {
    overall: detect(edit @window, number, case_score, category, @settings),
    category: @watches.push(number, case_score, category, @settings, @window.history),
  }
}

// Returns how many cases have been accepted, which is also the number that the next one will get.
export fn Detector.case_count(self) -> Size {
  claim result == @window.history.size

  @window.filling.end()
}

// Describes the latest cases, which are those that haven't been dropped.
export fn Detector.summary(self) -> Summary {
  claim result.is_exact(@window.history[@window.first_kept()..], all_places)

  summary_of(@window.tally(), all_places)
}

// Describes the latest unbroken stretch of cases that were dropped with no notice, if there's one.
export fn Detector.last_silent_drop(self) -> Side? {
  claim match @window.silent_drop {
    some(dropped) => result is some(side)
      and side.first_case == dropped.start
      and side.last_case + 1 == dropped.end()
    none => result is none
  }

  claim if result is some(side) {
    side.is_exact(@window.history, all_places) and side.adds_up()
  }

  side_of(try @window.silent_drop, all_places, @window.history)
}

// Describes the watched categories, in order of name.
export fn Detector.watched(self) -> List<WatchedCategory> {
  claim @watches.are_listed_in(result)

  @watches.list()
}

// Returns how many known outcomes have ever gone unwatched for lack of a place.
export fn Detector.unwatched_count(self) -> Size {
  claim result == @watches.unwatched

  @watches.unwatched
}

// Forgets a category's watch, and frees its place. Returns false if it wasn't being watched.
export fn Detector.release(edit self, category: Str) -> Bool {
  claim result == (old @watches).by_name.has(category) and not @watches.by_name.has(category)
  claim if not result { identical(self, old self) }

  // Nothing else changes.
  claim identical(self, Detector { ..old self, watches: @watches })
  claim @watches.unwatched == old @watches.unwatched
  claim every other: Text {
    other == category or identical(@watches.by_name.get(other), (old @watches).by_name.get(other))
  }

  @watches.release(category)
}
