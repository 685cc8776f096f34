// Watches some categories, each in a window of its own.

import ./bucket { History }
import ./detection { detect }
import ./grouping { in_category }
import ./notice { Side, Summary, side_of, summary_of }
import ./numbering { is_whole_stream, own_cases_are_in_order, run_fills_its_range }
import ./places { Places, all_places, has_places }
import ./scoring { Amount, Case, Score }
import ./settings { Settings }
import ./window { Window }

// A lasting change in one watched category's mean absolute error. Its sides hold only that
// category's cases, but every case number is that of the whole stream. Each amount is rounded to
// `decimal_places`.
pub data CategoryNotice {
  category: Text,
  // The mean error after, less the mean error before. Above 0, predictions got worse.
  change: Amount,
  // The earliest case at which the change is likely to have begun.
  earliest_start: Size,
  // The latest case at which the change is likely to have begun.
  latest_start: Size,
  // The older cases, which have now been dropped from the category's window.
  before: Side,
  // The newer cases, up to the one that was just pushed.
  after: Side,
}

// Says that each side is right for the category's cases in its range of the whole stream.
pub spec fn CategoryNotice.is_exact(self, history: [Case], places: Places) -> Bool {
  @before.describes(in_category(@before.cases(history), @category), places)
    and @after.describes(in_category(@after.cases(history), @category), places)
}

// Says that the sides meet the minimum and 64, and that the change and its start agree with them.
pub spec fn CategoryNotice.is_sound(self, min_cases: Int) -> Bool {
  min(@before.scored, @after.scored) >= max(min_cases, 64)
    and @change == @after.mean_error - @before.mean_error
    and @change != 0
    and @before.first_case <= @earliest_start <= @before.last_case
    and @after.first_case <= @latest_start <= @after.last_case
}

// Says that none of its amounts has more than that many places.
pub spec fn CategoryNotice.has_places(self, places: Places) -> Bool {
  has_places(@change.units, places) and @before.has_places(places) and @after.has_places(places)
}

// What's known of one watched category.
pub data WatchedCategory {
  category: Text,
  // The case at which its watch began.
  since: Size,
  // Its watched cases that haven't been dropped.
  summary: Summary,
  // The latest unbroken stretch of its cases that were dropped with no notice, if there's one.
  last_silent_drop: Side?,
}

// `since` is the number of the first case that the window was given.
pub data Watch { since: Size, window: Window }

// Says that the window was given exactly the category's cases since the watch began.
pub spec fn Watch.follows(self, name: Str, history: [Case]) -> Bool {
  @since < history.size
    and history[@since].category == name
    and history[@since].score is not :missing
    and @window.history == in_category(history[@since..], name)
}

pub type Watches {
  pub readonly by_name: Map<Text, Watch> = Map(),
  pub readonly unwatched: Size = 0,  // The known outcomes that found no free place.
}

pub fn Watches.new() -> Watches { Watches {} }

pub spec fn Watches.follow(self, history: [Case]) -> Bool {
  every name, watch in @by_name { watch.follows(name, history) }
}

// Gives a case to its category's watch. A known outcome begins one if there's a free place.
// `history` is the whole stream, up to and including this case.
pub fn Watches.push(
  edit self,
  number: Size,
  score: Score,
  category: Str,
  settings: Settings,
  history: History,
) -> CategoryNotice? {
  proved require is_whole_stream(history) and history.size == number + 1
  proved require history[number] == Case { number, score, category } and @follow(history[..number])
  claim @follow(history)
  claim @took_case(old self, category, score is not :missing, number, settings.max_watched)
  claim if score is :missing { result is none }
  claim if result is some(notice) {
    notice.category == category
      and notice.after.last_case == number
      and notice.is_exact(history, settings.decimal_places)
      and notice.is_sound(settings.min_cases)
      and notice.has_places(settings.decimal_places)
      and @by_name.get(category) is some(watch)
      and watch.since <= notice.before.first_case
  }

  prove every name, watch in @by_name {
    in_category(history[watch.since..], name)
      == watch.window.history + if name == category { [history[number]] } else { [] }
  } by {
    prove history[watch.since..] == history[..number][watch.since..] + [history[number]]
  }

  if not @by_name.has(category) {
    if score is :missing { return none }
    if u64(@by_name.size) >= settings.max_watched {
      @unwatched += 1
      return none
    }

    @by_name[category] = Watch { since: number, window: Window.new() }
  }

  @by_name[category].push(number, score, category, settings, history)
}

// Says that a case touched no other category's watch, and took a place exactly when it should.
pub spec fn Watches.took_case(
  self,
  earlier: Watches,
  category: Str,
  is_known: Bool,
  number: Int,
  limit: Int,
) -> Bool {
  wants_place = is_known and not earlier.by_name.has(category)
  takes_place = wants_place and earlier.by_name.size < limit
  (every other: Text {
    other == category or identical(@by_name.get(other), earlier.by_name.get(other))
  })
    and @by_name.size == earlier.by_name.size + (if takes_place { 1 } else { 0 })
    and @unwatched == earlier.unwatched + (if wants_place and not takes_place { 1 } else { 0 })
    and match @by_name.get(category) {
      some(watch) => if takes_place {
        watch.since == number
      } else {
        earlier.by_name.get(category) is some(was) and watch.since == was.since
      }
      none => not takes_place and not earlier.by_name.has(category)
    }
}

fn Watch.push(
  edit self,
  number: Size,
  score: Score,
  category: Str,
  settings: Settings,
  history: History,
) -> CategoryNotice? {
  proved require is_whole_stream(history) and @since < history.size
  proved require in_category(history[@since..], category)
    == @window.history + [Case { number, score, category }]
  claim @since == old @since and @window.history == in_category(history[@since..], category)
  claim if score is :missing { result is none }
  claim if result is some(notice) {
    notice.category == category
      and notice.after.last_case == number
      and notice.is_exact(history, settings.decimal_places)
      and notice.is_sound(settings.min_cases)
      and notice.has_places(settings.decimal_places)
      and @since <= notice.before.first_case
  }

  // A notice covers the whole of the category's window, and leaves exactly its newer side there.
  claim if result is some(notice) {
    (start, cut) = ((old @window).first_kept(), @window.first_kept())
    0 <= start < cut < @window.history.size
      and notice.before.describes(@window.history[start..cut], settings.decimal_places)
      and notice.after.describes(@window.history[cut..], settings.decimal_places)
  }

  spec start = @window.first_kept()
  notice = try detect(edit @window, number, score, category, settings)
  proof own_cases_are_in_order(history, @since, category)
  proof run_fills_its_range(history, @since, category, start, @window.first_kept())
  proof run_fills_its_range(history, @since, category, @window.first_kept(), @window.history.size)
  CategoryNotice {
    category,
    change: notice.change,
    earliest_start: notice.earliest_start,
    latest_start: notice.latest_start,
    before: notice.before,
    after: notice.after,
  }
}

// Returns false if the category wasn't being watched.
pub fn Watches.release(edit self, category: Str) -> Bool {
  @by_name.swap_remove(category) is not none
}

// Says that the list describes each watch, and nothing else, in order of name.
pub spec fn Watches.are_listed_in(self, list: [WatchedCategory]) -> Bool {
  list.size == @by_name.size
    and (every at in 1..list.size { list[at - 1].category <= list[at].category })
    and (every name, _ in @by_name {
      any watched in list { watched.category == name }
    })
    and every watched in list {
      @by_name.get(watched.category) is some(watch) and watch.is_described_by(watched)
    }
}

// Describes each watch, in order of name.
pub fn Watches.list(self) -> List<WatchedCategory> {
  claim @are_listed_in(result)

  var list = @by_name.map((name, watch) => watch.describe(name))
  list.sort_by(watched => watched.category[..])
  list
}

pub spec fn Watch.is_described_by(self, watched: WatchedCategory) -> Bool {
  watched.since == @since
    and watched.summary.is_exact(@window.history[@window.first_kept()..], all_places)
    and match @window.silent_drop {
      some(dropped) => watched.last_silent_drop is some(side)
        and side.describes(@window.history[dropped.start..dropped.end()], all_places)
      none => watched.last_silent_drop is none
    }
}

fn Watch.describe(self, category: Str) -> WatchedCategory {
  claim result.category == category and @is_described_by(result)

  WatchedCategory {
    category,
    since: @since,
    summary: summary_of(@window.tally(), all_places),
    last_silent_drop: @window.silent_drop.map(
      dropped => side_of(dropped, all_places, @window.history)
    ),
  }
}
