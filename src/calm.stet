// Finds a change that a burst or a wild error hides, by searching the calm around it.

must only panic explicitly

import ./bursts { outweighs_bursts }
import ./change { Change, plausible_cuts }
import ./levels { is_lasting, older_level }
import ./series { Series, Span, parts_per_side }

// Searches again, leaving out the buckets around the highest error before the cut `at`.
pub fn change_behind_wild_error(series: Series, at: Size) -> Change? {
  require at < series.cuts.size

  wildest = try series.buckets[..at].find_max_by(bucket => bucket.highest)

  // It may be one of a few in a row, so its neighbors on the older side count as the burst too.
  burst = Span { start: wildest, end: wildest + 1 }.with_neighbors(at)
  change_in_calm(series, series.without(burst), burst)
}

// Searches again, leaving out the buckets from where the past was disturbed up to the cut `at`.
pub fn change_behind_burst(series: Series, at: Size) -> Change? {
  require at < series.cuts.size

  burst = Span { start: try series.before(at).strongest_cut(), end: at }
  left_out = burst.with_neighbors(series.buckets.size)
  if left_out.start < parts_per_side { return none }
  change_in_calm(series, series.without(left_out), burst)
}

// Searches `calm`, which is the series without the burst, and places what it finds in the series.
fn change_in_calm(series: Series, calm: Series, burst: Span) -> Change? {
  require calm.cuts.size == series.cuts.size
  require burst.start < series.cuts.size and burst.end < series.cuts.size

  found = try calm.strongest_cut()
  if not is_lasting(calm, found) { return none }
  older = older_level(calm, found)
  if not older.has_bucket_for_each_part() or older.last_lapse() is not none { return none }
  if not outweighs_bursts(calm, found) { return none }

  // A notice counts every case. The burst goes on its older side, unless that reverses the change.
  at = try [max(found, burst.end), min(found, burst.start)].first_where(choice => {
    cut = series.cuts[choice]
    cut.has_minimum(series.min_cases) and cut.direction() == calm.cuts[found].direction()
  })

  plausible_cuts(calm.cuts, found).moved_to(at)
}
