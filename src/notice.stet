// What the caller is told about a change.

import ./bucket { Bucket, History, buckets_are_in_order, is_faithful, is_mean_of, merged }
import ./change { Change }
import ./grouping { in_category, is_grouping, keeps_each_mean, keeps_mean, tally_for }
import ./numbering { is_in_order }
import ./places { Places, has_places, is_rounded }
import ./scoring { Amount, Case }
import ./split { Category, parts_of, split }
import ./tally { Tally, total_error }

// A lasting change in the mean absolute error. Cases are numbered from 0 as they're accepted,
// including those whose outcomes are missing. Each amount is rounded to `decimal_places`.
pub data Notice {
  // The mean error after, less the mean error before. It's exactly `within + mix`.
  change: Amount,
  // The part that comes from errors changing within categories. Above 0, predictions got worse.
  within: Amount,
  // The part of `within` that comes from each category on either side. They add up to it exactly.
  within_parts: Map<Text, Amount>,
  // The part that comes from the categories' shares changing. Above 0, the cases got harder.
  mix: Amount,
  // The earliest case at which the change is likely to have begun.
  earliest_start: Size,
  // The latest case at which the change is likely to have begun.
  latest_start: Size,
  // The older cases, which have now been dropped.
  before: Side,
  // The newer cases, up to the one that was just pushed.
  after: Side,
}

// Says that exactly the categories on either side have parts, and that those add up to `within`.
pub spec fn Notice.parts_add_up(self) -> Bool {
  @within_parts.values().sum(part => part.units) == @within.units and every name: Text {
    @within_parts.has(name) == (@before.categories.has(name) or @after.categories.has(name))
  }
}

// Says that none of its amounts has more than that many places.
pub spec fn Notice.has_places(self, places: Places) -> Bool {
  has_places(@change.units, places)
    and has_places(@within.units, places)
    and has_places(@mix.units, places)
    and @before.has_places(places)
    and @after.has_places(places)
    and every _, part in @within_parts { has_places(part.units, places) }
}

// Says that a category whose mean didn't move isn't blamed, and nothing is if none moved.
pub spec fn Notice.blames_fairly(self, older: [Case], newer: [Case]) -> Bool {
  (if keeps_each_mean(older, newer) { @within == 0 }) and every name, part in @within_parts {
    if keeps_each_mean(older, newer) or keeps_mean(older, newer, name) { part == 0 }
  }
}

// The consecutive cases on one side of a change, or those that were dropped with no notice.
pub data Side {
  first_case: Size,
  last_case: Size,
  // How many have a known outcome. Only these count toward the mean and the minimum.
  scored: Size,
  // How many have no outcome.
  missing: Size,
  // How many of the scored cases had an error above the cap, and were counted at the cap.
  capped: Size,
  mean_error: Amount,
  // Each category that has a case on this side.
  categories: Map<Text, Summary>,
}

// Returns the cases in the side's range, given all those in the stream.
pub spec fn Side.cases(self, history: [Case]) -> [Case] {
  if @first_case <= @last_case < history.size { history[@first_case..@last_case + 1] } else { [] }
}

// Says that the side's counts and mean are right for its own stretch of all the cases so far.
pub spec fn Side.is_exact(self, history: [Case], places: Places) -> Bool {
  @describes(@cases(history), places)
}

// Says that the side has the range and counts of exactly those cases, and their means to that many
// places.
pub spec fn Side.describes(self, cases: [Case], places: Places) -> Bool {
  cases.size > 0
    and @first_case == cases[0].number
    and @last_case == cases[cases.size - 1].number
    and @scored == cases.count(case => case.score is not :missing)
    and @missing == cases.count(case => case.score is :missing)
    and @capped == cases.count(case => case.score is :capped(_))
    and is_rounded(@mean_error, total_error(cases), @scored, places)
    and every name: Text {
      own = in_category(cases, name)
      if @categories.get(name) is some(summary) {
        own.size > 0 and summary.is_exact(own, places)
      } else {
        own.size == 0
      }
    }
}

// Says that none of its means has more than that many places.
pub spec fn Side.has_places(self, places: Places) -> Bool {
  has_places(@mean_error.units, places) and every _, summary in @categories {
    if summary.mean_error is some(mean) { has_places(mean.units, places) }
  }
}

// Says that the categories' counts add up to the side's.
pub spec fn Side.adds_up(self) -> Bool {
  @categories.values().sum(summary => summary.scored) == @scored
    and @categories.values().sum(summary => summary.missing) == @missing
    and @categories.values().sum(summary => summary.capped) == @capped
}

// The counts and mean error of some cases.
pub data Summary {
  // How many have a known outcome.
  scored: Size,
  // How many have no outcome.
  missing: Size,
  // How many of the scored cases had an error above the cap, and were counted at the cap.
  capped: Size,
  // This is absent if no outcome is known.
  mean_error: Amount?,
}

// Says that these are the counts of exactly those cases, and their mean to that many places.
pub spec fn Summary.is_exact(self, cases: [Case], places: Places) -> Bool {
  @scored == cases.count(case => case.score is not :missing)
    and @missing == cases.count(case => case.score is :missing)
    and @capped == cases.count(case => case.score is :capped(_))
    and match @mean_error {
      some(mean) => is_rounded(mean, total_error(cases), @scored, places)
      none => @scored == 0
    }
}

pub fn summary_of(tally: Tally, places: Places) -> Summary {
  Summary {
    scored: tally.scored,
    missing: tally.missing,
    capped: tally.capped,
    mean_error: tally.mean_error(places),
  }
}

pub fn notice_of(buckets: [Bucket], found: Change, places: Places, history: History) -> Notice {
  proved require found.is_inside(buckets.size) and is_faithful(buckets, history)
  spec older_cases = history[buckets[0].start..buckets[found.cut].start]
  spec newer_cases = history[buckets[found.cut].start..buckets[buckets.size - 1].end()]

  claim result.before.describes(older_cases, places) and result.after.describes(newer_cases, places)
  claim result.before.adds_up() and result.after.adds_up()
  claim result.before.scored == buckets[..found.cut].sum(bucket => bucket.tally.scored)
  claim result.after.scored == buckets[found.cut..].sum(bucket => bucket.tally.scored)
  claim is_mean_of(result.before.mean_error, buckets[..found.cut], places)
  claim is_mean_of(result.after.mean_error, buckets[found.cut..], places)
  claim result.has_places(places)
  claim if is_in_order(history) {
    result.before.first_case <= result.earliest_start <= result.before.last_case
      and result.after.first_case <= result.latest_start <= result.after.last_case
  }

  claim result.parts_add_up() and result.blames_fairly(older_cases, newer_cases)

  older = merged(buckets[..found.cut], history)
  newer = merged(buckets[found.cut..], history)
  (before, after) = (side_of(older, places, history), side_of(newer, places, history))
  change = after.mean_error - before.mean_error
  proof unchanged_tallies(older.categories, older_cases, newer.categories, newer_cases)
  categories = paired_categories(older, newer)
  contributions = split(change, categories.values(), places)
  within_parts = parts_of(contributions.within, categories, places)
  prove every name, part in within_parts {
    if keeps_mean(older_cases, newer_cases, name) { part == 0 }
  } by {
    prove categories.has(name)
    prove if keeps_mean(older_cases, newer_cases, name) { categories[name].is_blameless() }
  }

  proof buckets_are_in_order(buckets, history)

  // The change may be anywhere in either of the buckets beside a plausible cut.
  Notice {
    change,
    within: contributions.within,
    within_parts,
    mix: contributions.mix,
    earliest_start: buckets[found.earliest_cut - 1].first_case,
    latest_start: buckets[found.latest_cut].last_case,
    before,
    after,
  }
}

pub fn side_of(bucket: Bucket, places: Places, history: History) -> Side {
  proved require bucket.matches(history)
  spec cases = history[bucket.start..bucket.end()]

  claim result.describes(cases, places)
    and result.adds_up()
    and result.scored == bucket.tally.scored
  claim result.has_places(places)
  claim every name: Text { result.categories.has(name) == bucket.categories.has(name) }

  prove every key: Text {
    tally_for(bucket.categories, key).describes(in_category(cases, key))
  }

  prove every key: Text {
    bucket.categories.has(key) == (in_category(cases, key).size > 0)
  }

  var categories = Map<Text, Summary>()
  for name, tally in bucket.categories {
    invariant every key: Text {
      categories.has(key) == (bucket.categories.has(key) and not _rest.has(key))
    }

    invariant every key, summary in categories { summary.is_exact(in_category(cases, key), places) }
    invariant categories.values().sum(part => part.scored)
        + _rest.entry_list().sum(entry => entry.value.scored)
      == bucket.tally.scored
    invariant categories.values().sum(part => part.missing)
        + _rest.entry_list().sum(entry => entry.value.missing)
      == bucket.tally.missing
    invariant categories.values().sum(part => part.capped)
        + _rest.entry_list().sum(entry => entry.value.capped)
      == bucket.tally.capped

    categories[name] = summary_of(tally, places)
  }

  Side {
    first_case: bucket.first_case,
    last_case: bucket.last_case,
    scored: bucket.tally.scored,
    missing: bucket.tally.missing,
    capped: bucket.tally.capped,
    mean_error: bucket.tally.mean_error(places) else panic("every full bucket has scored cases"),
    categories,
  }
}

fn paired_categories(older: Bucket, newer: Bucket) -> Map<Text, Category> {
  claim every name: Text {
    result.has(name) == (older.categories.has(name) or newer.categories.has(name))
  }

  claim every name, category in result {
    category == pair_for(older.categories, newer.categories, name)
  }

  var categories = Map<Text, Category>()
  for name, before in older.categories {
    categories[name] = Category { before, after: newer.categories.get(name) else Tally {} }
  }

  for name, after in newer.categories {
    if not older.categories.has(name) { categories[name] = Category { before: Tally {}, after } }
  }

  categories
}

spec fn pair_for(older: Map<Text, Tally>, newer: Map<Text, Tally>, name: Str) -> Category {
  Category { before: tally_for(older, name), after: tally_for(newer, name) }
}

proof fn unchanged_tallies(
  older: Map<Text, Tally>,
  older_cases: [Case],
  newer: Map<Text, Tally>,
  newer_cases: [Case],
) {
  require is_grouping(older, older_cases) and is_grouping(newer, newer_cases)
  claim if keeps_each_mean(older_cases, newer_cases) {
    every name: Text { pair_for(older, newer, name).is_unchanged() }
  }

  claim every name: Text {
    if keeps_mean(older_cases, newer_cases, name) { pair_for(older, newer, name).is_blameless() }
  }
}
