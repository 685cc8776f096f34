// The buckets that are being searched, with every cut through them.

must only panic explicitly

import ./bound { Significance }
import ./cut { Cut, MinCases }
import ./moments { Moments }

// Some consecutive buckets, oldest first, and the settings by which their cuts are judged. Cut
// number n divides the first n buckets from the rest, so the first and last leave a side empty.
pub type Series {
  pub readonly buckets: List<Moments>,
  pub readonly cuts: List<Cut>,
  pub readonly min_cases: MinCases,
  pub readonly significance: Significance,
} where cuts.size == buckets.size + 1
  claim every at in 0..@cuts.size {
    @cuts[at].older.count == @buckets[..at].sum(bucket => bucket.count)
      and @cuts[at].newer.count == @buckets[at..].sum(bucket => bucket.count)
  }

pub fn Series.new(
  take buckets: List<Moments>,
  min_cases: MinCases,
  significance: Significance,
) -> Series {
  cuts = all_cuts(buckets)
  Series { buckets, cuts, min_cases, significance }
}

fn all_cuts(buckets: [Moments]) -> List<Cut> {
  claim result.size == buckets.size + 1
  claim every at in 0..result.size {
    result[at].older.count == buckets[..at].sum(bucket => bucket.count)
      and result[at].newer.count == buckets[at..].sum(bucket => bucket.count)
  }

  var cuts = List.filled(buckets.size + 1, Cut { older: Moments.empty(), newer: Moments.empty() })
  for at, bucket in buckets { cuts[at + 1].older = cuts[at].older.plus(bucket) }
  for at, bucket in reverse buckets { cuts[at].newer = bucket.plus(cuts[at + 1].newer) }
  cuts
}

pub fn Series.before(self, at: Size) -> Series {
  require at <= @buckets.size

  Series(@buckets[..at], @min_cases, @significance)
}

pub fn Series.since(self, at: Size) -> Series {
  require at <= @buckets.size

  Series(@buckets[at..], @min_cases, @significance)
}

// Returns the series with those buckets emptied, so that every cut keeps its number.
pub fn Series.without(self, span: Span) -> Series {
  require span.end <= @buckets.size

  var calm = copy @buckets
  for at in span.start..span.end { calm[at] = Moments.empty() }
  Series(calm, @min_cases, @significance)
}

// The buckets between the cuts `start` and `end`.
pub data Span { start: Size, end: Size }

// Adds the bucket on either side, which may hold the first or the last of a burst, but goes no
// further than the cut `limit`.
pub fn Span.with_neighbors(self, limit: Size) -> Span {
  Span { start: max(@start - 1, 0), end: min(@end + 1, limit) }
}

// A side has to keep its level in each of this many parts.
pub const parts_per_side = 4

// The older side needs a bucket for each part, or a burst could hide inside one large bucket.
pub fn Series.strongest_cut(self) -> Size? {
  claim if result is some(at) { parts_per_side <= at < @cuts.size }

  first = max(try @cuts.find_where(cut => cut.older.count >= @min_cases), parts_per_side)
  if first >= @cuts.size { return none }
  first + try @cuts[first..].find_max_by(cut => cut.strength())
}
