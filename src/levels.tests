test "a part that's halfway between the two levels has lapsed" {
  (own, other) = (Moments.single(2000.0), Moments.single(1000.0))
  expect Level { buckets: [Moments.single(1500.0)], own, other }.last_lapse() == 1
  expect Level { buckets: [Moments.single(1501.0)], own, other }.last_lapse() is none
}

test "a part with no outcomes isn't taken for one with no errors" {
  var own = Moments.empty()
  for _ in 0..8 {
    own = own.plus(Moments.single(1900.0)).plus(Moments.single(2100.0))
  }

  buckets = [own, Moments.empty(), Moments.empty()]
  expect Level { buckets, own, other: Moments.single(1000.0) }.last_lapse() is none
}
