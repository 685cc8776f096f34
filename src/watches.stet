// Watches some categories, each in a window of its own.

import ./detection { Settings, detect }
import ./notice { Side }
import ./scoring { Amount, Score }
import ./window { Window }

// A lasting change in one watched category's mean absolute error. Its sides hold only that
// category's cases, but every case number is that of the whole stream.
pub data CategoryNotice {
  category: Text,
  // The mean error after, less the mean error before. Above 0, predictions got worse.
  change: Amount,
  // The earliest case at which the change is likely to have begun.
  earliest_start: Size,
  // The latest case at which the change is likely to have begun.
  latest_start: Size,
  // The older cases, which have now been dropped from the category's window.
  before: Side,
  // The newer cases, up to the one that was just pushed.
  after: Side,
}

// `since` is the number of the first case that the window was given.
pub data Watch { since: Size, window: Window }

pub type Watches { pub readonly by_name: Map<Text, Watch> = Map() }

pub fn Watches.new() -> Watches { Watches {} }

// Gives a case to its category's watch. A known outcome begins one if there's a free place.
pub fn Watches.push(
  edit self,
  number: Size,
  score: Score,
  category: Str,
  settings: Settings,
) -> CategoryNotice? {
  if not @by_name.has(category) {
    if score is :missing or u64(@by_name.size) >= settings.max_watched { return none }
    @by_name[category] = Watch { since: number, window: Window.new() }
  }

  notice = try detect(edit @by_name[category].window, number, score, category, settings)
  CategoryNotice {
    category,
    change: notice.change,
    earliest_start: notice.earliest_start,
    latest_start: notice.latest_start,
    before: notice.before,
    after: notice.after,
  }
}
