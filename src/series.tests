test "a span takes a neighbor on each side, as far as the first cut and the limit" {
  expect Span { start: 3, end: 5 }.with_neighbors(9) == Span { start: 2, end: 6 }
  expect Span { start: 0, end: 5 }.with_neighbors(5) == Span { start: 0, end: 5 }
}

test "leaving buckets out keeps the cuts' numbers, and counts only the rest" {
  series = Series([1.0, 9.0, 9.0, 3.0].map(Moments.single), 1, 0.01)
  calm = series.without(Span { start: 1, end: 3 })
  expect calm.cuts.map(cut => (cut.older.count, cut.newer.count))
    == [(0, 2), (1, 1), (1, 1), (1, 1), (2, 0)]
  expect calm.cuts[2].gap() == 2.0
}
