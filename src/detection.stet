// Puts a case into a window, and acts on what the search then finds.

import ./holding { next_action }
import ./notice { Notice, notice_of }
import ./numbering { is_in_order }
import ./scoring { Case, Score }
import ./settings { Settings }
import ./window { Window }

// Adds a case. If this reveals a lasting change, returns a notice of it and drops its older side.
pub fn detect(
  edit window: Window,
  number: Size,
  score: Score,
  category: Str,
  settings: Settings,
) -> Notice? {
  claim window.history == old window.history + [Case { number, score, category }]
  claim if score is :missing {
    result is none and window.first_kept() == (old window).first_kept()
  }

  claim if result is some(notice) {
    notice.within + notice.mix == notice.change
      and notice.change == notice.after.mean_error - notice.before.mean_error
      and notice.change != 0
      and min(notice.before.scored, notice.after.scored) >= max(settings.min_cases, 64)
      and notice.before.adds_up()
      and notice.after.adds_up()
      and notice.parts_add_up()
      and notice.has_places(settings.decimal_places)
  }

  claim if result is some(notice) {
    (start, cut) = ((old window).first_kept(), window.first_kept())
    0 <= start < cut < window.history.size
      and notice.before.describes(window.history[start..cut], settings.decimal_places)
      and notice.after.describes(window.history[cut..], settings.decimal_places)
      and notice.blames_fairly(window.history[start..cut], window.history[cut..])
  }

  claim if result is some(notice) and is_in_order(window.history) {
    notice.before.first_case <= notice.earliest_start <= notice.before.last_case
      and notice.after.first_case <= notice.latest_start <= notice.after.last_case
  }

  claim if result is none and window.first_kept() != (old window).first_kept() {
    window.first_kept() > (old window).first_kept()
      and window.history[window.first_kept()..].count(case => case.score is not :missing)
        >= 4 * settings.min_cases
  }

  claim if result is none and window.first_kept() != (old window).first_kept() {
    window.silent_drop is some(dropped)
      and dropped.end() == window.first_kept()
      and dropped.start == match old window.silent_drop {
        some(earlier) if earlier.end() == (old window).first_kept() => earlier.start
        else => (old window).first_kept()
      }
  } else {
    identical(window.silent_drop, old window.silent_drop)
  }

  has_filled_bucket = window.add(number, score, category)
  if not has_filled_bucket { return none }

  match next_action(window.full, window.held_change(), window.follows_silent_drop(), settings) {
    :wait => none
    :hold(change) => {
      window.hold(change)
      none
    }
    :drop_in_silence(bucket_count) => {
      window.drop_in_silence(bucket_count)
      none
    }
    :report(change) => {
      notice = notice_of(window.full, change, settings.decimal_places, window.history)
      window.drop_oldest(change.cut)
      notice
    }
  }
}
