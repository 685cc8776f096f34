// A summary of consecutive cases.

import ./moments { Moments }
import ./scoring { Score }
import ./tally { Tally }

pub data Bucket {
  first_case: Size,
  tally: Tally = Tally {},
  categories: Map<Text, Tally> = Map(),
  moments: Moments = Moments.empty(),
}

pub fn Bucket.case_count(self) -> Int { @tally.scored + @tally.missing }

// Returns the number of the case that comes after this bucket.
pub fn Bucket.end(self) -> Int { @first_case + @case_count() }

pub fn Bucket.add(edit self, score: Score, category: Str) {
  @tally.add(score)
  @categories.get_or_insert(category, Tally {}).add(score)
  if score is :exact(error) | :capped(error) {
    @moments = @moments.plus(Moments.single(F64(error)))
  }
}

pub fn Bucket.absorb(edit self, next: Bucket) {
  @tally = @tally.plus(next.tally)
  @moments = @moments.plus(next.moments)
  for name, tally in next.categories {
    edit own = @categories.get_or_insert(name, Tally {})
    own = own.plus(tally)
  }
}

// Returns one bucket with all the cases of some consecutive ones.
pub fn merged(buckets: [Bucket]) -> Bucket {
  require not buckets.is_empty()

  var all = Bucket { first_case: buckets[0].first_case }
  for bucket in buckets { all.absorb(bucket) }
  all
}
