test "an amount is rounded to the nearest, with halves going up" {
  (thousandths, places, nearest): (Int, Places, Amount) = each(
    (2499, 0, 2),
    (2500, 0, 3),
    (-2500, 0, -2),
    (-2501, 0, -3),
    (2249, 1, 2.2),
    (2250, 1, 2.3),
    (9995, 2, 10),
    (9995, 3, 9.995),
  )

  expect rounded(thousandths, 1, places) == nearest
}

test "the largest error is rounded, however many cases have it" {
  count = 1 << 56
  expect rounded(i128(count) * 999_999_999_999_999, count, each(0..3)) == 1_000_000_000_000
}
