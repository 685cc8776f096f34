// Puts a case into a window, and acts on what the search then finds.

import ./bound { Significance }
import ./bucket { Bucket, has_one_mean, mean_of }
import ./change { Change }
import ./cut { MinCases }
import ./holding { search_since }
import ./notice { Notice, notice_of }
import ./numbering { is_in_order }
import ./places { Places, all_places }
import ./scoring { Case, ErrorCap, Score }
import ./search { Verdict, search }
import ./window { Window }

pub data Settings {
  // A larger error counts as this much, which limits what a wild outcome can hide. Choose
  // the error beyond which a prediction is simply useless, in the same unit as the predictions.
  error_cap: ErrorCap,
  // The fewest cases with known outcomes on each side of a notice. A change has to last about this
  // long to be reported.
  min_cases: MinCases = 200,
  // About how likely noise alone may be to look like a change. A lower value needs more evidence.
  significance: Significance = 0.002,
  // The most categories to watch, each on its own. Above 0, push cases with `push_and_watch`.
  max_watched: u64 = 0,
  // How many decimal places each amount in a notice is rounded to, from 0 to 3. A change isn't
  // reported while its two means round to the same amount.
  decimal_places: Places = all_places,
}

// Adds a case. If this reveals a lasting change, returns a notice of it and drops its older side.
pub fn detect(
  edit window: Window,
  number: Size,
  score: Score,
  category: Str,
  settings: Settings,
) -> Notice? {
  claim window.history == old window.history + [Case { number, score, category }]
  claim if score is :missing {
    result is none and window.first_kept() == (old window).first_kept()
  }

  claim if result is some(notice) {
    notice.within + notice.mix == notice.change
      and notice.change == notice.after.mean_error - notice.before.mean_error
      and notice.change != 0
      and min(notice.before.scored, notice.after.scored) >= max(settings.min_cases, 64)
      and notice.before.adds_up()
      and notice.after.adds_up()
      and notice.parts_add_up()
      and notice.has_places(settings.decimal_places)
  }

  claim if result is some(notice) {
    (start, cut) = ((old window).first_kept(), window.first_kept())
    0 <= start < cut < window.history.size
      and notice.before.describes(window.history[start..cut], settings.decimal_places)
      and notice.after.describes(window.history[cut..], settings.decimal_places)
      and notice.blames_fairly(window.history[start..cut], window.history[cut..])
  }

  claim if result is some(notice) and is_in_order(window.history) {
    notice.before.first_case <= notice.earliest_start <= notice.before.last_case
      and notice.after.first_case <= notice.latest_start <= notice.after.last_case
  }

  claim if result is none and window.first_kept() != (old window).first_kept() {
    window.first_kept() > (old window).first_kept()
      and window.history[window.first_kept()..].count(case => case.score is not :missing)
        >= 4 * settings.min_cases
  }

  claim if result is none and window.first_kept() != (old window).first_kept() {
    window.silent_drop is some(dropped)
      and dropped.end() == window.first_kept()
      and dropped.start == match old window.silent_drop {
        some(earlier) if earlier.end() == (old window).first_kept() => earlier.start
        else => (old window).first_kept()
      }
  } else {
    identical(window.silent_drop, old window.silent_drop)
  }

  has_filled_bucket = window.add(number, score, category)
  if not has_filled_bucket { return none }

  match judge(window.full, window.held_change(), settings, window.follows_silent_drop()) {
    :steady => none
    :too_small(found) => {
      window.hold(found)
      none
    }
    :unsettled_past(bucket_count) => {
      window.drop_in_silence(bucket_count)
      none
    }
    :changed(found) => {
      // A change may be too small to show in so few places. And with huge errors, the search's
      // floats can show a gap that the exact means don't.
      (cut, places) = (found.cut, settings.decimal_places)
      (before, after) = (mean_of(window.full[..cut], places), mean_of(window.full[cut..], places))
      if before == after {
        window.hold(found)
        return none
      }

      notice = notice_of(window.full, found, places, window.history)
      proof has_one_mean(window.full[..cut], places, before, notice.before.mean_error)
      proof has_one_mean(window.full[cut..], places, after, notice.after.mean_error)
      window.drop_oldest(cut)
      notice
    }
  }
}

fn judge(
  buckets: [Bucket],
  held: Change?,
  settings: Settings,
  follows_silent_drop: Bool,
) -> Verdict {
  proved require every bucket in buckets { bucket.moments.count == bucket.tally.scored }
  claim if result is :changed(found) {
    found.is_inside(buckets.size)
      and buckets[..found.cut].sum(bucket => bucket.tally.scored) >= max(settings.min_cases, 64)
      and buckets[found.cut..].sum(bucket => bucket.tally.scored) >= max(settings.min_cases, 64)
  }

  claim if result is :unsettled_past(end) {
    0 < end < buckets.size
      and buckets[end..].sum(bucket => bucket.tally.scored) >= 4 * settings.min_cases
  }

  moments = buckets.map(bucket => bucket.moments)
  (min_cases, significance) = (settings.min_cases, settings.significance)
  change = held else return search(moments, min_cases, significance, follows_silent_drop)
  search_since(
    change, moments, min_cases, significance, follows_silent_drop, settings.decimal_places,
  )
}
