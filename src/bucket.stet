// A summary of consecutive cases.

import ./grouping { in_category, is_grouping, joined_groupings, tally_for }
import ./moments { Moments }
import ./places { Places, is_rounded, rounded, rounds_one_way }
import ./scoring { Amount, Case, Score }
import ./tally { Tally }

// A window may be given only some of a stream's cases. So a case has both a position among those
// that its window was given, and a number in the whole stream.
pub type Bucket {
  pub readonly start: Size,           // The position of its first case.
  pub readonly first_case: Size = 0,  // The numbers of its first and last cases, once it has any.
  pub readonly last_case: Size = 0,
  pub readonly tally: Tally = Tally {},
  pub readonly categories: Map<Text, Tally> = Map(),
  pub readonly moments: Moments = Moments.empty(),
}
  claim @categories.values().sum(part => part.scored) == @tally.scored
  claim @categories.values().sum(part => part.missing) == @tally.missing
  claim @categories.values().sum(part => part.capped) == @tally.capped
  claim every _, part in @categories { part.scored + part.missing > 0 }

pub fn Bucket.starting_at(start: Size) -> Bucket { Bucket { start } }

pub fn Bucket.case_count(self) -> Int { @tally.scored + @tally.missing }

// Returns the position of the case that comes after this bucket.
pub fn Bucket.end(self) -> Int { @start + @case_count() }

// Every case that was ever added, for claims to speak of. It takes no memory.
pub type History = ProofOnly<List<Case>>

// Says that the bucket's tallies are right for its own stretch of all the cases so far.
pub spec fn Bucket.matches(self, history: [Case]) -> Bool {
  end = @start + @tally.scored + @tally.missing
  end <= history.size
    and @tally.describes(history[@start..end])
    and @moments.count == @tally.scored
    and is_grouping(@categories, history[@start..end])
    and if end > @start {
      @first_case == history[@start].number and @last_case == history[end - 1].number
    }
}

pub spec fn Bucket.leads_to(self, next: Bucket) -> Bool {
  @start + @tally.scored + @tally.missing == next.start
}

// Says that each bucket is right, and that no case between them is left out or counted twice.
pub spec fn is_faithful(buckets: [Bucket], history: [Case]) -> Bool {
  (every bucket in buckets { bucket.matches(history) and bucket.case_count() > 0 })
    and (every at in 1..buckets.size { buckets[at - 1].leads_to(buckets[at]) })
}

pub fn Bucket.add(edit self, number: Size, score: Score, category: Str, history: History) {
  proved require @matches(history) and history.get(@end()) == Case { number, score, category }
  claim @matches(history)
  claim @start == old @start and @case_count() == (old self).case_count() + 1
  claim if score is :missing { @tally.scored == old @tally.scored }

  if @case_count() == 0 { @first_case = number }
  @last_case = number
  @tally.add(score)
  @categories.get_or_insert(category, Tally {}).add(score)
  if score is :exact(error) | :capped(error) {
    @moments = @moments.plus(Moments.single(F64(error)))
  }

  spec older = history[@start..@end() - 1]
  spec all = older + [Case { number, score, category }]
  prove history[@start..@end()] == all
  prove every name: Text {
    tally_for(@categories, name).describes(in_category(all, name))
  } by {
    prove tally_for(old @categories, name).describes(in_category(older, name))
    cases name == category
  }
}

pub fn Bucket.absorb(edit self, next: Bucket, history: History) {
  proved require @matches(history) and next.matches(history) and @leads_to(next)
  claim @matches(history)
  claim @start == old @start and @tally.is_sum_of(old @tally, next.tally)

  if @case_count() == 0 { @first_case = next.first_case }
  if next.case_count() > 0 { @last_case = next.last_case }
  @tally = @tally.plus(next.tally)
  @moments = @moments.plus(next.moments)
  for name, tally in next.categories {
    invariant @categories.values().sum(part => part.scored)
        + _rest.entry_list().sum(entry => entry.value.scored)
      == @tally.scored
    invariant @categories.values().sum(part => part.missing)
        + _rest.entry_list().sum(entry => entry.value.missing)
      == @tally.missing
    invariant @categories.values().sum(part => part.capped)
        + _rest.entry_list().sum(entry => entry.value.capped)
      == @tally.capped
    invariant every key: Text {
      if _rest.has(key) {
        tally_for(@categories, key) == tally_for(old @categories, key)
      } else {
        tally_for(@categories, key)
          .is_sum_of(tally_for(old @categories, key), tally_for(next.categories, key))
      }
    }

    edit own = @categories.get_or_insert(name, Tally {})
    own = own.plus(tally)
  }

  spec older = history[@start..next.start]
  spec newer = history[next.start..next.end()]
  proof joined_groupings(old @categories, older, next.categories, newer, @categories)
  prove history[@start..next.end()] == older + newer
}

// Returns one bucket with all the cases of some consecutive ones.
pub fn merged(buckets: [Bucket], history: History) -> Bucket {
  proved require not buckets.is_empty() and is_faithful(buckets, history)
  claim result.matches(history)
  claim result.start == buckets[0].start
  claim result.end() == buckets[buckets.size - 1].end()
  claim result.tally.scored == buckets.sum(bucket => bucket.tally.scored)
  claim result.tally.total == buckets.sum(bucket => bucket.tally.total)

  var all = Bucket { start: buckets[0].start }
  for at, bucket in buckets {
    invariant all.end() == if at == 0 { all.start } else { buckets[at - 1].end() }
    invariant all.matches(history)

    all.absorb(bucket, history)
  }

  all
}

// Says that `mean` is the mean error of all their cases, to that many places.
pub spec fn is_mean_of(mean: Amount, buckets: [Bucket], places: Places) -> Bool {
  total = buckets.sum(bucket => bucket.tally.total)
  is_rounded(mean, total, buckets.sum(bucket => bucket.tally.scored), places)
}

// Returns the mean error of all their cases, at least one of which has to be scored.
fn mean_of(buckets: [Bucket], places: Places) -> Amount {
  claim is_mean_of(result, buckets, places)

  total = buckets.sum(bucket => bucket.tally.total)
  rounded(total, buckets.sum(bucket => bucket.tally.scored), places)
}

// Says that no amount with that many places is the mean of both sides.
pub spec fn round_apart(older: [Bucket], newer: [Bucket], places: Places) -> Bool {
  every mean: Amount {
    not (is_mean_of(mean, older, places) and is_mean_of(mean, newer, places))
  }
}

// Says that the two sides' means differ, once they're rounded to that many places.
pub fn means_differ(older: [Bucket], newer: [Bucket], places: Places) -> Bool {
  claim result == round_apart(older, newer, places)

  (before, after) = (mean_of(older, places), mean_of(newer, places))
  prove every mean: Amount {
    if is_mean_of(mean, older, places) { mean == before }
  } by {
    has_one_mean(older, places, mean, before)
  }

  prove every mean: Amount {
    if is_mean_of(mean, newer, places) { mean == after }
  } by {
    has_one_mean(newer, places, mean, after)
  }

  before != after
}

proof fn has_one_mean(buckets: [Bucket], places: Places, a: Amount, b: Amount) {
  require is_mean_of(a, buckets, places) and is_mean_of(b, buckets, places)
  claim a == b

  total = buckets.sum(bucket => bucket.tally.total)
  rounds_one_way(a, b, total, buckets.sum(bucket => bucket.tally.scored), places)
}

pub proof fn buckets_add_up(buckets: [Bucket], history: [Case]) {
  require is_faithful(buckets, history)
  claim if buckets.last() is some(newest) {
    buckets[0].start <= newest.start
      and buckets.sum(bucket => bucket.tally.scored)
        == history[buckets[0].start..newest.end()].count(case => case.score is not :missing)
  }

  if buckets.size > 1 { buckets_add_up(buckets[..buckets.size - 1], history) }
}

pub proof fn buckets_are_in_order(buckets: [Bucket], history: [Case]) {
  require is_faithful(buckets, history)
  claim every later in 0..buckets.size {
    every earlier in 0..later { buckets[earlier].end() <= buckets[later].start }
  }

  if buckets.size > 1 { buckets_are_in_order(buckets[..buckets.size - 1], history) }
}
