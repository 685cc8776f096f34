test "early and late count alike, to the nearest thousandth" {
  expect score(30.0, 32.5, 60.0) == :exact(2500)
  expect score(32.5, 30.0, 60.0) == :exact(2500)
  expect score(0.0, 0.0004, 60.0) == :exact(0)
  expect score(0.0, 0.0006, 60.0) == :exact(1)
}

test "a missing outcome isn't a correct prediction" {
  expect score(30.0, none, 60.0) == :missing
  expect score(30.0, 30.0, 60.0) == :exact(0)
}

test "only an error above the cap is capped" {
  expect score(0.0, 60.0, 60.0) == :exact(60_000)
  expect score(0.0, 60.001, 60.0) == :capped(60_000)
}

test "an error too large for a float is capped too" {
  expect score(F64.max_value(), -F64.max_value(), 1.0e12) == :capped(1_000_000_000_000_000)
}

test "a number that isn't finite is refused" {
  bad = each(0.0 / 0.0, F64.infinity(), -F64.infinity())
  expect score(bad, 30.0, 60.0) fails :prediction_not_finite
  expect score(bad, none, 60.0) fails :prediction_not_finite
  expect score(30.0, bad, 60.0) fails :actual_not_finite
}
