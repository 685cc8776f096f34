// Exact counts and totals. Every number in a notice comes from these.

import ./places { Places, all_places, is_rounded, rounded }
import ./scoring { Amount, Case, Score }

pub type Total = i128 where it >= 0

pub data Tally {
  scored: Size = 0,  // The cases whose outcomes are known.
  missing: Size = 0,
  capped: Size = 0,  // These are among the scored cases.
  total: Total = 0,  // The sum of the scored cases' errors, in thousandths.
}

// Says that this is the tally of exactly those cases.
pub spec fn Tally.describes(self, cases: [Case]) -> Bool {
  @scored == cases.count(case => case.score is not :missing)
    and @missing == cases.count(case => case.score is :missing)
    and @capped == cases.count(case => case.score is :capped(_))
    and @total == total_error(cases)
}

pub spec fn total_error(cases: [Case]) -> Int {
  cases.sum(case => if case.score is :exact(error) | :capped(error) { error } else { 0 })
}

pub fn Tally.add(edit self, score: Score) {
  // A missing outcome is counted as missing, and can't move a mean.
  claim if score is :missing {
    @missing == old @missing + 1 and @scored == old @scored and @total == old @total
  } else {
    @missing == old @missing and @scored == old @scored + 1
  }

  match score {
    :missing => @missing += 1
    :exact(error) | :capped(error) => {
      @scored += 1
      @total += error
    }
  }

  if score is :capped(_) { @capped += 1 }
}

pub spec fn Tally.is_sum_of(self, a: Tally, b: Tally) -> Bool {
  @scored == a.scored + b.scored
    and @missing == a.missing + b.missing
    and @capped == a.capped + b.capped
    and @total == a.total + b.total
}

pub fn Tally.plus(self, other: Tally) -> Tally {
  Tally {
    scored: @scored + other.scored,
    missing: @missing + other.missing,
    capped: @capped + other.capped,
    total: @total + other.total,
  }
}

// Returns the mean of the scored cases' errors, to that many places, with halves rounded up.
pub fn Tally.mean_error(self, places: Places = all_places) -> Amount? {
  claim (result is none) == (@scored == 0)
  claim if result is some(mean) { is_rounded(mean, @total, @scored, places) }

  if @scored == 0 { return none }
  rounded(@total, @scored, places)
}
