// Watches some categories, each in a window of its own.

import ./detection { Settings, detect }
import ./notice { Side, Summary, side_of, summary_of }
import ./scoring { Amount, Score }
import ./window { Window }

// A lasting change in one watched category's mean absolute error. Its sides hold only that
// category's cases, but every case number is that of the whole stream.
pub data CategoryNotice {
  category: Text,
  // The mean error after, less the mean error before. Above 0, predictions got worse.
  change: Amount,
  // The earliest case at which the change is likely to have begun.
  earliest_start: Size,
  // The latest case at which the change is likely to have begun.
  latest_start: Size,
  // The older cases, which have now been dropped from the category's window.
  before: Side,
  // The newer cases, up to the one that was just pushed.
  after: Side,
}

// What's known of one watched category.
pub data WatchedCategory {
  category: Text,
  // The case at which its watch began.
  since: Size,
  // Its watched cases that haven't been dropped.
  summary: Summary,
  // The latest unbroken stretch of its cases that were dropped with no notice, if there's one.
  last_silent_drop: Side?,
}

// `since` is the number of the first case that the window was given.
pub data Watch { since: Size, window: Window }

pub type Watches {
  pub readonly by_name: Map<Text, Watch> = Map(),
  pub readonly unwatched: Size = 0,  // The known outcomes that found no free place.
}

pub fn Watches.new() -> Watches { Watches {} }

// Gives a case to its category's watch. A known outcome begins one if there's a free place.
pub fn Watches.push(
  edit self,
  number: Size,
  score: Score,
  category: Str,
  settings: Settings,
) -> CategoryNotice? {
  if not @by_name.has(category) {
    if score is :missing { return none }
    if u64(@by_name.size) >= settings.max_watched {
      @unwatched += 1
      return none
    }

    @by_name[category] = Watch { since: number, window: Window.new() }
  }

  notice = try detect(edit @by_name[category].window, number, score, category, settings)
  CategoryNotice {
    category,
    change: notice.change,
    earliest_start: notice.earliest_start,
    latest_start: notice.latest_start,
    before: notice.before,
    after: notice.after,
  }
}

// Returns false if the category wasn't being watched.
pub fn Watches.release(edit self, category: Str) -> Bool {
  @by_name.swap_remove(category) is not none
}

// Describes each watch, in order of name.
pub fn Watches.list(self) -> List<WatchedCategory> {
  var list = @by_name.map((name, watch) => watch.describe(name))
  list.sort_by(watched => watched.category[..])
  list
}

fn Watch.describe(self, category: Str) -> WatchedCategory {
  WatchedCategory {
    category,
    since: @since,
    summary: summary_of(@window.tally()),
    last_silent_drop: @window.silent_drop.map(dropped => side_of(dropped, @window.history)),
  }
}
