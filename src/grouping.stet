// Says what it means for a tally of each category to be right. Only claims use this.

import ./scoring { Case }
import ./tally { Tally, total_error }

pub spec fn in_category(cases: [Case], name: Str) -> [Case] {
  cases.filter(case => case.category == name)
}

// Says that the category has exactly the same mean error on each side, or none on either.
pub spec fn keeps_mean(older: [Case], newer: [Case], name: Str) -> Bool {
  opaque
  (a, b) = (in_category(older, name), in_category(newer, name))
  old_count = a.count(case => case.score is not :missing)
  new_count = b.count(case => case.score is not :missing)
  (old_count == 0) == (new_count == 0) and total_error(a) * new_count == total_error(b) * old_count
}

// Says that every category with outcomes on both sides has exactly the same mean error on each.
pub spec fn keeps_each_mean(older: [Case], newer: [Case]) -> Bool {
  opaque
  every name: Text {
    (a, b) = (in_category(older, name), in_category(newer, name))
    total_error(a) * b.count(case => case.score is not :missing)
      == total_error(b) * a.count(case => case.score is not :missing)
  }
}

// Returns an empty tally for a category that has no case.
pub spec fn tally_for(tallies: Map<Text, Tally>, name: Str) -> Tally {
  tallies.get(name) else Tally {}
}

// Says that each category's tally is that of exactly its own cases.
pub spec fn is_grouping(tallies: Map<Text, Tally>, cases: [Case]) -> Bool {
  opaque
  every name: Text { tally_for(tallies, name).describes(in_category(cases, name)) }
}

pub proof fn joined_groupings(
  older: Map<Text, Tally>,
  older_cases: [Case],
  newer: Map<Text, Tally>,
  newer_cases: [Case],
  both: Map<Text, Tally>,
) {
  require is_grouping(older, older_cases) and is_grouping(newer, newer_cases)
  require every name: Text {
    tally_for(both, name).is_sum_of(tally_for(older, name), tally_for(newer, name))
  }

  claim is_grouping(both, older_cases + newer_cases)

  prove every name: Text {
    tally_for(both, name).describes(in_category(older_cases + newer_cases, name))
  } by {
    prove in_category(older_cases + newer_cases, name)
      == in_category(older_cases, name) + in_category(newer_cases, name)
    prove tally_for(older, name).describes(in_category(older_cases, name))
    prove tally_for(newer, name).describes(in_category(newer_cases, name))
  }
}
