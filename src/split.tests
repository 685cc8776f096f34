fn cases(count: Size, mean: Int) -> Tally {
  Tally { scored: count, total: i128(count) * mean * 1000 }
}

test "worse predictions on the same mix are all within" {
  easy = Category { before: cases(80, 2), after: cases(40, 3) }
  hard = Category { before: cases(20, 10), after: cases(10, 15) }
  expect split(1.8, [easy, hard]) == Contributions { within: 1.8, mix: 0 }
}

test "more hard cases with the same errors are all mix" {
  easy = Category { before: cases(80, 2), after: cases(20, 2) }
  hard = Category { before: cases(20, 10), after: cases(80, 10) }
  expect split(4.8, [easy, hard]) == Contributions { within: 0, mix: 4.8 }
}

test "every category can improve while the overall error rises" {
  easy = Category { before: cases(80, 2), after: cases(20, 1) }
  hard = Category { before: cases(20, 10), after: cases(80, 8) }
  expect split(3, [easy, hard]) == Contributions { within: -1.5, mix: 4.5 }
}

test "a category that comes or goes is mix" {
  gone = Category { before: cases(50, 2), after: Tally {} }
  new = Category { before: Tally {}, after: cases(70, 9) }
  expect split(7, [gone, new]) == Contributions { within: 0, mix: 7 }
}

test "a shift in every category is all within, even if the newer side lacks some" {
  seen = Category { before: cases(500, 2), after: cases(5, 7) }
  unseen = Category { before: cases(500, 2), after: Tally {} }
  expect split(5, [seen, unseen, unseen]) == Contributions { within: 5, mix: 0 }
}

test "one rare category's shift isn't taken for that of a whole new mix" {
  gone = Category { before: cases(99, 2), after: Tally {} }
  rare = Category { before: cases(1, 2), after: cases(1, 12) }
  new = Category { before: Tally {}, after: cases(99, 12) }
  expect split(10, [gone, rare, new]) == Contributions { within: 0.15, mix: 9.85 }
}

test "a category whose outcomes go missing hasn't improved" {
  easy = Category { before: cases(50, 2), after: cases(50, 2) }
  hard = Category { before: cases(50, 10), after: Tally { missing: 50 } }
  unknown = Category { before: Tally { missing: 9 }, after: Tally { missing: 90 } }
  expect split(-4, [easy, hard, unknown]) == Contributions { within: 0, mix: -4 }
}

test "what rounding leaves over doesn't go to a cause that played no part" {
  // The means are 0.0004 and 0.0006, which are reported as 0.000 and 0.001.
  only = Category { before: Tally { scored: 10, total: 4 }, after: Tally { scored: 10, total: 6 } }
  expect split(0.001, [only]) == Contributions { within: 0.001, mix: 0 }
}

test "the contributions add up, though each of them is a half" {
  // Each is exactly 0.5, and the mean goes from 1 to 2.
  easy = Category { before: cases(30, 0), after: Tally { scored: 50, total: 25_000 } }
  hard = Category { before: cases(10, 4), after: Tally { scored: 30, total: 135_000 } }
  expect split(1, [easy, hard], 1) == Contributions { within: 0.5, mix: 0.5 }
  expect split(1, [easy, hard], 0) == Contributions { within: 1, mix: 0 }
}

test "a quadrillion of the largest errors fit" {
  (count, error) = (1_000_000_000_000_000, 1_000_000_000_000)
  only = Category { before: cases(count, 0), after: cases(count, error) }
  expect split(1_000_000_000_000, [only]) == Contributions { within: 1_000_000_000_000, mix: 0 }
  expect parts([only]) == [1_000_000_000_000]
}

data Street { difficulty: u8, old_count: u8, new_count: u8 }

test "if every error grows by the same amount, that's what's within, whichever streets are seen" (
  streets: List<Street>,
  growth: u8,
) {
  // One street has the 32 outcomes that it takes to speak for the others.
  all = streets + [Street { difficulty: 1, old_count: 1, new_count: 32 }]
  categories = all.map(street => Category {
    before: cases(street.old_count, street.difficulty),
    after: cases(street.new_count, Int(street.difficulty) + growth),
  })

  var before = Tally {}, after = Tally {}
  for category in categories {
    before = before.plus(category.before)
    after = after.plus(category.after)
  }

  (some(old_mean), some(new_mean)) =
    (before.mean_error(), after.mean_error()) else panic("each side has outcomes")
  expect (split(new_mean - old_mean, categories).within.units - Int(growth) * 1000).abs() <= 1
}

data Sample { count: u8, total: u32 }

fn Sample.tally(self) -> Tally {
  if @count == 0 { Tally {} } else { Tally { scored: @count, total: @total } }
}

test "each contribution is close to the textbook's" (samples: List<(Sample, Sample)>) {
  (places, step) = each((3, 1), (2, 10), (1, 100), (0, 1000))
  categories = samples.map(((a, b)) => Category { before: a.tally(), after: b.tally() })
  old_count = F64(categories.sum(category => category.before.scored))
  new_count = F64(categories.sum(category => category.after.scored))
  if old_count == 0.0 or new_count == 0.0 { return }

  var within = 0.0, mix = 0.0, newer_shift = 0.0, gone_share = 0.0, arrived_share = 0.0, matched = 0
  for (a, b) in samples {
    (old_share, new_share) = (F64(a.count) / old_count, F64(b.count) / new_count)
    (old_mean, new_mean) = (F64(a.total) / F64(a.count), F64(b.total) / F64(b.count))
    if a.count > 0 and b.count > 0 {
      within += (new_mean - old_mean) * (old_share + new_share) / 2.0
      mix += (new_share - old_share) * (old_mean + new_mean) / 2.0
      newer_shift += (new_mean - old_mean) * new_share
      matched += b.count
    } else if a.count > 0 {
      gone_share += old_share
      mix -= old_share * old_mean
    } else if b.count > 0 {
      arrived_share += new_share
      mix += new_share * new_mean
    }
  }

  supposed = if matched >= 32 {
    newer_shift * new_count / F64(matched) * (gone_share + arrived_share) / 2.0
  } else {
    newer_shift * gone_share / 2.0
  }

  within += supposed
  mix -= supposed

  before = F64(categories.sum(category => Int(category.before.total))) / old_count
  after = F64(categories.sum(category => Int(category.after.total))) / new_count
  steps = ((after / F64(step)).round() - (before / F64(step)).round()).to_int()
    else panic("the means are finite")
  found = split(Amount.units(steps * step), categories, places)
  expect found.within.units % step == 0 and found.mix.units % step == 0

  // Three roundings, of the two means and of one contribution, are each within half a step.
  expect (F64(found.within.units) - within).abs() <= 1.501 * F64(step)
  expect (F64(found.mix.units) - mix).abs() <= 1.501 * F64(step)
}

// Returns each category's part, in order, having checked that they add up.
fn parts(categories: [Category], places: Places = 3) -> List<Amount> {
  var before = Tally {}, after = Tally {}, named = Map<Text, Category>()
  for at, category in categories {
    before = before.plus(category.before)
    after = after.plus(category.after)
    named["{at}"] = category
  }

  (some(old_mean), some(new_mean)) =
    (before.mean_error(places), after.mean_error(places)) else panic("each side has outcomes")
  within = split(new_mean - old_mean, categories, places).within
  found = parts_of(within, named, places)
  expect found.size == named.size and found.values().sum(part => part.units) == within.units
  named.map((name, _) => found[name])
}

test "with few matched outcomes, only a category that has gone is taken to have shifted" {
  gone = Category { before: cases(99, 2), after: Tally {} }
  rare = Category { before: cases(1, 2), after: cases(1, 22) }
  new = Category { before: Tally {}, after: cases(99, 12) }
  unknown = Category { before: Tally { missing: 9 }, after: Tally { missing: 90 } }
  expect parts([gone, rare, new, unknown]) == [0.099, 0.2, 0, 0]
}

test "what rounding leaves over doesn't go to a category that stayed as it was" {
  // The first category's mean goes from 0.0004 to 0.0006, and the reported mean by 0.001.
  moved = Category { before: Tally { scored: 10, total: 4 }, after: Tally { scored: 10, total: 6 } }
  still = Category { before: Tally { scored: 2, total: 1 }, after: Tally { scored: 2, total: 1 } }
  expect parts([still, moved, still]) == [0, 0.001, 0]
}

test "what's left over is shared in whole steps of the last place" {
  moved = Category { before: cases(10, 2), after: cases(10, 4) }
  still = Category { before: cases(30, 2), after: cases(30, 2) }
  expect parts([still, moved, moved, moved], 2) == [0, 0.34, 0.33, 0.33]
  expect parts([still, moved, moved, moved], 1) == [0, 0.4, 0.3, 0.3]
  expect parts([still, moved, moved, moved], 0) == [0, 1, 0, 0]
}

test "an unmatched category has no part if the others' shifts cancel exactly" {
  // A rise of two thirds of a thousandth has half the newer outcomes of a fall of one third.
  (times, old_count) = (each(1, 20), each(1..=30) * 3)
  rise = Category {
    before: Tally { scored: old_count, total: old_count / 3 },
    after: Tally { scored: times, total: times },
  }

  fall = Category { before: Tally { scored: 3, total: 1 }, after: Tally { scored: 2 * times } }
  gone = Category { before: Tally { scored: 3, total: each(0..6) }, after: Tally {} }
  new = Category { before: Tally {}, after: Tally { scored: 3, total: each(0..6) } }
  expect parts([gone, new, rise, fall])[..2] == [0, 0]
}

test "many parts that each round to nothing still add up, and none takes it all" {
  seen = Category { before: cases(1, 2), after: cases(1, 3) }
  unseen = Category { before: cases(1, 2), after: Tally {} }
  found = parts(List.filled(2500, seen) + List.filled(2500, unseen))

  // The exact parts are 0.0003 and 0.0001.
  expect found[..2500].count(part => part == 0.001) == 1000
  expect found.count(part => part == 0) == 4000
}

test "each category's part is close to its shift times its average share" (
  samples: List<(Sample, Sample)>,
) {
  // Small totals make rounding matter, and small counts leave more categories unmatched.
  (counts, totals) = each((256, 1 << 32), (256, 300), (4, 8))
  (places, step) = each((3, 1), (2, 10), (1, 100), (0, 1000))
  categories = samples.map(((a, b)) => Category {
    before: Sample { count: u8(Int(a.count) % counts), total: u32(Int(a.total) % totals) }.tally(),
    after: Sample { count: u8(Int(b.count) % counts), total: u32(Int(b.total) % totals) }.tally(),
  })

  old_count = categories.sum(category => category.before.scored)
  new_count = categories.sum(category => category.after.scored)
  if old_count == 0 or new_count == 0 { return }

  matched = categories.filter(category => own_shift(category) is not none)
  outcomes = matched.sum(category => category.after.scored)
  growth = matched.sum(category => F64(category.after.scored) * (own_shift(category) else 0.0))
  for at, part in parts(categories, places) {
    (before, after) = (categories[at].before.scored, categories[at].after.scored)
    supposed = if outcomes >= 32 {
      growth / F64(outcomes)
    } else if before > 0 {
      growth / F64(new_count)
    } else {
      0.0
    }

    share = (F64(before) / F64(old_count) + F64(after) / F64(new_count)) / 2.0
    exact = (own_shift(categories[at]) else supposed) * share
    expect (F64(part.units) - exact).abs() <= 1.501 * F64(step) and part.units % step == 0
    if exact == 0.0 { expect part == 0 }
  }
}

fn own_shift(category: Category) -> F64? {
  Category { before, after } = category
  if before.scored == 0 or after.scored == 0 { return none }
  F64(Int(after.total)) / F64(after.scored) - F64(Int(before.total)) / F64(before.scored)
}
