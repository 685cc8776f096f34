// Tests whether a side of a cut keeps one level, as it would after a step and wouldn't in a burst.

must only panic explicitly

import ./bound { is_clear }
import ./cut { MinCases }
import ./moments { Moments }
import ./series { Series, parts_per_side }

// Says that the sides of the cut `at` differ clearly, and that the newer one has kept its level.
pub fn is_lasting(series: Series, at: Size) -> Bool {
  require at < series.cuts.size
  claim if result { series.cuts[at].has_minimum(series.min_cases) }

  // If the newer side is too short, wait. Moving the cut back to fill it would misdate the change.
  cut = series.cuts[at]
  if not cut.has_minimum(series.min_cases) { return false }
  if not is_clear(cut, series.significance) { return false }

  newer = newer_level(series, at)
  newer.has_bucket_for_each_part()
    and not newer.may_be_two_bursts(series.min_cases)
    and newer.last_lapse() is none
}

// One side of a cut. `own` has the errors of all its buckets, and `other` those of the other side.
pub type Level { buckets: [Moments], own: Moments, other: Moments }

pub fn older_level(series: Series, at: Size) -> Level {
  require at < series.cuts.size

  cut = series.cuts[at]
  Level { buckets: series.buckets[..at], own: cut.older, other: cut.newer }
}

pub fn newer_level(series: Series, at: Size) -> Level {
  require at < series.cuts.size

  cut = series.cuts[at]
  Level { buckets: series.buckets[at..], own: cut.newer, other: cut.older }
}

// Says that a part's mean is nearer to this side's than to the other's, or that it has none.
fn Level.is_kept_by(self, part: Moments) -> Bool {
  part.count == 0 or (part.mean - @own.mean).abs() < (part.mean - @other.mean).abs()
}

pub fn Level.is_kept_by_every_bucket(self) -> Bool { @buckets.all(bucket => @is_kept_by(bucket)) }

// With fewer buckets than parts, a burst on the edge between two could reach them all.
pub fn Level.has_bucket_for_each_part(self) -> Bool { @bucket_count() >= parts_per_side }

// Counts the buckets that haven't been emptied.
fn Level.bucket_count(self) -> Size { @buckets.count(bucket => bucket.count > 0) }

// Divides the buckets into parts with about as many scored cases each. If any part doesn't keep the
// level, returns the end of the last such part.
pub fn Level.last_lapse(self) -> Size? {
  claim if result is some(end) { 0 < end <= @buckets.size }

  var lapse: Size? = none
  var part = Moments.empty(), parts_done = i128(0), cases_done = i128(0)
  for at, bucket in @buckets {
    part = part.plus(bucket)
    cases_done += bucket.count

    // A part ends at the nearest boundary. At the next one, a bucket that's just short of a part
    // would be joined to its neighbor, and one burst could then reach every part.
    halfway_to_next = cases_done + (@buckets.get(at + 1)?.count else 0) / 2
    is_full = halfway_to_next * parts_per_side >= @own.count * (parts_done + 1)
    if part.count == 0 or not is_full { continue }

    if not @is_kept_by(part) { lapse = at + 1 }
    part = Moments.empty()
    parts_done += 1
  }

  lapse
}

// Two bursts can reach every part of a side, and if it has few buckets, none may show the calm
// between them. Says that the side has so few, and is as such bursts would make it.
pub fn Level.may_be_two_bursts(self, min_cases: MinCases) -> Bool {
  if @bucket_count() >= buckets_to_show_calm { return false }

  // That calm is at the other side's level, where a step leaves errors in one bucket at most.
  reaching = @buckets.count(bucket => {
    nearest = if @other.mean < @own.mean { bucket.lowest } else { bucket.highest }
    bucket.count > 0 and not @is_kept_by(Moments.single(nearest))
  })

  if reaching < 2 { return false }

  // The two last no longer than the minimum, nor than the calm between them. To open the gap, they
  // add at least this much variance.
  calm_to_burst = max(F64(@own.count) / F64(min_cases) - 1.0, 1.0)
  needed = (@own.mean - @other.mean).powi(2) * calm_to_burst
  @own.variance() - @own.noise() > surviving_share * needed
}

// Each burst can straddle two buckets, and with three for each part, that leaves enough calm ones
// for it to be found as a burst. The size has a margin. On 30,000 days drawn as in
// tests/rushes.tests, 6 buckets let 216 false notices through, and 8 let none.
const buckets_to_show_calm = 3 * parts_per_side

// The jumps at the bursts' edges make some of their variance pass for noise, so only this share is
// asked for. It has a margin too. On those days, 0.9 let 11 false notices through, and 0.8 let
// none. A lower share, like a higher limit on the buckets, misses a few more real changes.
const surviving_share = 0.7
