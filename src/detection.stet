// Puts a case into a window, and acts on what the search then finds.

import ./bucket { Bucket }
import ./notice { Notice, notice_of }
import ./scoring { ErrorCap, Score }
import ./search { MinCases, Significance, Verdict, search }
import ./window { Window }

pub data Settings {
  // A larger error counts as this much, which limits what a wild outcome can hide. Choose
  // the error beyond which a prediction is simply useless, in the same unit as the predictions.
  error_cap: ErrorCap,
  // The fewest cases with known outcomes on each side of a notice. A change has to last about this
  // long to be reported.
  min_cases: MinCases = 200,
  // About how likely noise alone may be to look like a change. A lower value needs more evidence.
  significance: Significance = 0.002,
  // The most categories to watch, each on its own. Above 0, push cases with `push_and_watch`.
  max_watched: u64 = 0,
}

// Adds a case. If this reveals a lasting change, returns a notice of it and drops its older side.
pub fn detect(
  edit window: Window,
  number: Size,
  score: Score,
  category: Str,
  settings: Settings,
) -> Notice? {
  has_filled_bucket = window.add(number, score, category)
  if not has_filled_bucket { return none }

  match judge(window.full, settings, window.follows_silent_drop()) {
    :steady => none
    :unsettled_past(bucket_count) => {
      window.drop_in_silence(bucket_count)
      none
    }
    :changed(found) => {
      notice = notice_of(window.full, found, window.history)

      // With huge errors, the search's floats can show a gap that the exact means don't.
      if notice.change == 0 { return none }
      window.drop_oldest(found.cut)
      notice
    }
  }
}

fn judge(buckets: [Bucket], settings: Settings, follows_burst: Bool) -> Verdict {
  proved require every bucket in buckets { bucket.moments.count == bucket.tally.scored }
  claim if result is :changed(found) {
    found.is_inside(buckets.size)
      and buckets[..found.cut].sum(bucket => bucket.tally.scored) >= settings.min_cases
      and buckets[found.cut..].sum(bucket => bucket.tally.scored) >= settings.min_cases
  }

  claim if result is :unsettled_past(end) {
    0 < end < buckets.size
      and buckets[end..].sum(bucket => bucket.tally.scored) >= 4 * settings.min_cases
  }

  moments = buckets.map(bucket => bucket.moments)
  search(moments, settings.min_cases, settings.significance, follows_burst)
}
