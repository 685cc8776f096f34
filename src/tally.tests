fn tally_of(scores: [Score]) -> Tally {
  var tally = Tally {}
  for score in scores { tally.add(score) }
  tally
}

test "missing outcomes are counted apart, and don't lower the mean" {
  tally = tally_of([:exact(1000), :missing, :capped(2001), :missing])
  expect tally == Tally { scored: 2, missing: 2, capped: 1, total: 3001 }
  expect tally.mean_error() == 1.501
}

test "a mean is rounded once, from its exact value" {
  tally = tally_of([:exact(2049), :exact(2050)])
  expect (tally.mean_error(3), tally.mean_error(2), tally.mean_error(1)) == (2.05, 2.05, 2)
}

test "there's no mean without an outcome" { expect tally_of([:missing]).mean_error() is none }

test "two tallies add up to the tally of all their cases" (a: List<Score>, b: List<Score>) {
  expect tally_of(a).plus(tally_of(b)) == tally_of(a + b)
}
