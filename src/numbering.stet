// Relates a category's own cases to their numbers in the whole stream. Only claims use this.

import ./grouping { in_category }
import ./scoring { Case }

// Says that these are all the cases of a stream, so that each one's number is its position.
pub spec fn is_whole_stream(history: [Case]) -> Bool {
  every at, case in history { case.number == at }
}

pub spec fn is_in_order(history: [Case]) -> Bool {
  every later in 0..history.size {
    every earlier in 0..later { history[earlier].number < history[later].number }
  }
}

pub proof fn own_cases_are_in_order(history: [Case], since: Int, name: Str) {
  require is_whole_stream(history) and 0 <= since <= history.size

  spec own = in_category(history[since..], name)
  claim is_in_order(own)
  claim every case in own { since <= case.number < history.size }

  if since < history.size {
    last = history.size - 1
    own_cases_are_in_order(history[..last], since, name)
  }
}

// A run of a category's cases is all that it has between the numbers of the run's first and last.
pub proof fn run_fills_its_range(history: [Case], since: Int, name: Str, start: Int, end: Int) {
  require is_whole_stream(history) and 0 <= since <= history.size

  spec own = in_category(history[since..], name)

  require 0 <= start < end <= own.size

  spec (first, last) = (own[start].number, own[end - 1].number)
  claim since <= first <= last < history.size
    and in_category(history[first..last + 1], name) == own[start..end]

  cases_before(history, since, name, start)
  cases_before(history, since, name, end - 1)
}

proof fn cases_before(history: [Case], since: Int, name: Str, at: Int) {
  require is_whole_stream(history) and 0 <= since <= history.size

  spec own = in_category(history[since..], name)

  require 0 <= at < own.size

  spec number = own[at].number
  claim since <= number < history.size
    and history[number] == own[at]
    and in_category(history[since..number], name) == own[..at]

  last = history.size - 1
  if at < in_category(history[..last][since..], name).size {
    cases_before(history[..last], since, name, at)
  }
}
