// Splits a notice's change between the errors and the mix, and among the categories.

import ../src/notice { Notice }
import ../src/scoring { Amount }
import ./helpers { Told, feed, new_detector }

// Pushes 1,024 errors of 2, each in its own street, and then 1,000 of 6. Those that `is_old` picks
// are in different ones of the same streets, and the rest are in new ones.
fn notices_for_streets(is_old: fn(Int) -> Bool) -> List<Notice> {
  var detector = new_detector(), notices = List<Notice>()
  for at in 0..1024 {
    notices.append(feed(edit detector, 1, [("street {at}", 2.0)]).overall)
  }

  for at in 0..1000 {
    street = if is_old(at) { "street {at}" } else { "new street {at}" }
    notices.append(feed(edit detector, 1, [(street, 6.0)]).overall)
  }

  notices
}

// Pushes 64 rounds of 16 cases, with errors of 2 in the moor and the city. Then pushes as many with
// 12 in the isle and 10 in the city. The last `in_city` cases of each round are the city's.
fn notice_for_moor_then_isle(in_city: Size) -> Notice {
  var detector = new_detector()
  older =
    List<(Str, F64?)>.filled_by(16, at => (if at < 16 - in_city { "moor" } else { "city" }, 2.0))
  newer = List<(Str, F64?)>.filled_by(16, at => if at < 16 - in_city {
    ("isle", 12.0)
  } else {
    ("city", 10.0)
  })

  expect feed(edit detector, 64, older) == Told {}
  [notice] = feed(edit detector, 64, newer).overall else panic("one notice")
  notice
}

fn parts(notice: Notice) -> (Amount, Amount, Amount) { (notice.change, notice.within, notice.mix) }

test "a change in the mix alone is all mix, and one in the errors alone is all within" {
  var detector = new_detector()
  expect feed(edit detector, 400, [("city", 2.0), ("city", 2.0), ("city", 2.0), ("rural", 10.0)])
    == Told {}
  harder = feed(edit detector, 800, [("city", 2.0), ("rural", 10.0)]).overall
  expect harder.map(notice => (notice.within, notice.mix)) == [(0, 2)]
  worse = feed(edit detector, 800, [("city", 8.0), ("rural", 10.0)]).overall
  expect worse.map(notice => (notice.within, notice.mix)) == [(3, 0)]
}

test "categories that come and go are in the split" {
  var detector = new_detector()
  expect feed(edit detector, 800, [("city", 2.0), ("isle", 4.0)]) == Told {}
  notices = feed(edit detector, 800, [("rural", 12.0), ("city", 6.0)]).overall

  // The isle and the country are taken to have risen by 4, as the city did.
  expect notices.map(notice => (notice.within, notice.mix)) == [(4, 2)]
}

test "a stale model is all within, though most streets are new" {
  expect notices_for_streets(at => at % 4 == 0).map(parts) == [(4, 4, 0)]
}

test "it takes 32 outcomes in old streets to speak for the new ones" {
  expect notices_for_streets(at => at < 32).map(parts) == [(4, 4, 0)]
  [notice] = notices_for_streets(at => at < 31) else panic("one notice")
  expect notice.change == 4 and notice.within < 1
}

test "with few matched outcomes, a category that went has shifted a little, and a new one hasn't" {
  notice = notice_for_moor_then_isle(1)
  expect notice.after.last_case == 1231 and notice.after.categories["city"].scored == 13
  expect parts(notice) == (9.875, 0.734, 9.141)
  expect notice.within_parts == Map.of_pairs([("city", 0.5), ("moor", 0.234), ("isle", 0)])
}

test "with enough matched outcomes, both of those have shifted as the matched ones did" {
  notice = notice_for_moor_then_isle(4)
  expect notice.after.last_case == 1231 and notice.after.categories["city"].scored == 52
  expect parts(notice) == (9.5, 8, 1.5)
  expect notice.within_parts == Map.of_pairs([("city", 2), ("moor", 3), ("isle", 3)])
}

test "a contribution of exactly a half keeps its rounding when a category has gone" {
  var detector = new_detector(min_cases: 192, decimal_places: 0)
  expect feed(edit detector, 512, [("city", 4.0), ("moor", 3.0)]) == Told {}
  var round = List<(Str, F64?)>.filled(12, ("isle", 5.0))
  round[0] = ("city", 8.0)

  // The exact contributions are 1.25 and 0.5, and the last digit of the working decides the tie.
  expect feed(edit detector, 16, round).overall.map(parts) == [(1, 1, 0)]
}

test "a new, hard zone is mix, apart from the shift that the old one shows" {
  shift = each(0, 1)
  var detector = new_detector()
  expect feed(edit detector, 1024, [("city", 2.0)]) == Told {}
  notices = feed(edit detector, 500, [("city", F64(2 + shift)), ("isle", F64(10 + shift))]).overall
  expect notices.map(parts) == [if shift == 0 { (4, 0, 4) } else { (5, 1, 4) }]
}

test "a new category's part is the shift that it's taken to have, times half its share" {
  var detector = new_detector()
  expect feed(edit detector, 1024, [("city", 2.0)]) == Told {}
  [notice] =
    feed(edit detector, 500, [("city", 3.0), ("isle", 11.0)]).overall else panic("one notice")
  expect notice.within == 1
  expect notice.within_parts == Map.of_pairs([("city", 0.75), ("isle", 0.25)])
}

test "a category whose mean didn't move has no part" {
  var detector = new_detector()
  expect feed(edit detector, 1024, [("city", 2.0), ("rural", 8.0)]) == Told {}
  [notice] =
    feed(edit detector, 1000, [("city", 8.0), ("rural", 8.0)]).overall else panic("one notice")
  expect notice.within_parts == Map.of_pairs([("city", 3), ("rural", 0)])
}

test "the parts add up, though each of them rounds up" {
  var detector = new_detector()
  expect feed(edit detector, 1024, [("a", 2.0), ("b", 2.0), ("c", 2.0)]) == Told {}
  [notice] =
    feed(edit detector, 1000, [("a", 3.0), ("b", 3.0), ("c", 3.0)]).overall else panic("one notice")
  expect notice.within == 1
  expect notice.after.categories.map((_, summary) => summary.scored) == [70, 69, 69]

  // The exact parts are about 0.33494, 0.33253 and 0.33253.
  expect notice.within_parts == Map.of_pairs([("a", 0.335), ("b", 0.333), ("c", 0.332)])
}
