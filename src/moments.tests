fn moments_of(errors: [F64]) -> Moments {
  var moments = Moments.empty()
  for error in errors { moments = moments.plus(Moments.single(error)) }
  moments
}

test "the spread is the same wherever the errors are joined, even if they're huge" {
  (offset, at) = (each(0.0, 1.0e12), each(0..=8))
  errors = [4.0, 2.0, 4.0, 4.0, 9.0, 5.0, 5.0, 7.0].map(error => error + offset)
  moments = moments_of(errors[..at]).plus(moments_of(errors[at..]))
  expect moments.count == 8 and moments.range() == 7.0
  expect (moments.mean - offset - 5.0).abs() < 0.001
  expect (moments.variance() - 4.0).abs() < 0.001
}

test "the noise counts each jump once, wherever the errors are joined, and a run only at its ends" {
  (errors, at) = ([1.0, 1.0, 5.0, 5.0, 5.0, 5.0, 1.0, 1.0], each(0..=8))
  moments = moments_of(errors[..at]).plus(moments_of(errors[at..]))
  expect moments.noise() == 2.0 and (moments.variance() - 4.0).abs() < 0.001
}
