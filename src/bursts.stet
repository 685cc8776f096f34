// Finds short bursts, and weighs a gap against what they could do to it.

must only panic explicitly

import ./bound { chance_strength, is_clear }
import ./cut { Cut }
import ./levels { newer_level, older_level }
import ./moments { Moments }
import ./series { Series, Span }

// Says that the gap at the cut `at` is more than bursts can account for. The bound doesn't show
// that, since it takes the cases to be independent, and a burst's cases come together.
pub fn outweighs_bursts(series: Series, at: Size) -> Bool {
  require at < series.cuts.size

  if older_level(series, at).may_be_two_bursts(series.min_cases) { return false }

  clearest = worst_burst(series, at, Burst.clarity) else return true
  calm = series.without(clearest.span.with_neighbors(series.buckets.size))
  cut = calm.cuts[at]
  if cut.direction() != series.cuts[at].direction() { return false }
  if not is_clear(cut, series.significance) { return false }

  // If there's another, bursts may recur, and the older buckets may be too coarse to show them all.
  // The first may have drawn the cut off a step, and what lies between the two isn't another.
  // The clearest won't do as their measure, since it may be a short rush, or part of a long one.
  step = calm.strongest_cut() else at
  largest = worst_burst(calm, step, Burst.excess) else return true
  if cut.gap() * cut.effective_count() > bursts_to_outweigh * largest.excess() { return true }

  // A short side may never outweigh them. But a gap that they opened would leave some bucket at
  // the other side's level.
  older_level(calm, at).is_kept_by_every_bucket()
    and newer_level(calm, at).is_kept_by_every_bucket()
}

// If a day with up to two bursts repeats, then wherever it's cut, neither side is more than two
// from its fair share. The burst that's left out adds one.
const bursts_to_outweigh = 3.0

// Says that there's a burst on the newer side of the cut `at`.
pub fn has_burst_since(series: Series, at: Size) -> Bool {
  require at < series.cuts.size

  burst_in(series.since(at), at, Burst.clarity) is not none
}

// `contrast` has the burst's errors as newer, and the rest of their side as older.
data Burst { span: Span, contrast: Cut }

// Returns how much the burst adds to its side's total error, or takes from it.
fn Burst.excess(self) -> F64 { @contrast.gap() * F64(@contrast.newer.count) }

// Returns how much the burst stands out from the rest of its side.
fn Burst.clarity(self) -> F64 { @contrast.strength() }

// Finds the burst that ranks highest, on either side of the cut `at`.
fn worst_burst(series: Series, at: Size, rank: fn(Burst) -> F64) -> Burst? {
  require at < series.cuts.size

  older = burst_in(series.before(at), 0, rank)
  newer = burst_in(series.since(at), at, rank)
  [older, newer].filter_map(burst => burst).max_by(rank)
}

// A burst needs only this share of the strength that a change does, since taking noise for one only
// puts a notice off.
const burst_share = 0.64

// Finds the burst that ranks highest in a side that begins at the cut `first` of its series. It
// tries each run of buckets that a burst of half the minimum could reach.
fn burst_in(side: Series, first: Size, rank: fn(Burst) -> F64) -> Burst? {
  (buckets, cuts) = (side.buckets[..], side.cuts[..])
  needed = burst_share * chance_strength(cuts[0].newer, side.significance)
  var worst: Burst? = none
  for start in 0..buckets.size {
    if buckets[start].count == 0 { continue }

    var run = Moments.empty()
    for end in start + 1..=buckets.size {
      if run.count - buckets[start].count > side.min_cases / 2 { break }
      run = run.plus(buckets[end - 1])
      rest = cuts[start].older.plus(cuts[end].newer)

      // A run that's most of its side is the level, and it's the rest that stands out.
      if run.count > rest.count { break }
      span = Span { start: first + start, end: first + end }
      burst = Burst { span, contrast: Cut { older: rest, newer: run } }
      if burst.clarity() <= needed or burst.contrast.direction() is :level { continue }
      if worst is some(earlier) and rank(earlier) >= rank(burst) { continue }
      worst = burst
    }
  }

  worst
}
