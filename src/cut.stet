// Measures the gap between the errors on the two sides of a boundary.

must only panic explicitly

import ./moments { Moments }

pub data Cut { older: Moments, newer: Moments }

pub fn Cut.gap(self) -> F64 { (@newer.mean - @older.mean).abs() }

pub type Direction = rise | fall | level

// A gap of less than a thousandth could be reported as a change of zero.
pub fn Cut.direction(self) -> Direction {
  if @gap() < 1.0 { :level } else if @newer.mean > @older.mean { :rise } else { :fall }
}

// A gap is as well known as the mean of this many cases would be.
pub fn Cut.effective_count(self) -> F64 {
  (older, newer) = (F64(@older.count), F64(@newer.count))
  older * newer / (older + newer)
}

// Returns how much of the squared deviation is explained by giving each side its own mean.
pub fn Cut.strength(self) -> F64 { @gap() * @gap() * @effective_count() }

pub type MinCases = Size where it >= 1

// A side has at least this many cases whatever the minimum, which is a bucket for each part.
const shortest_side = 64

pub fn Cut.has_minimum(self, min_cases: MinCases) -> Bool {
  min(@older.count, @newer.count) >= max(min_cases, shortest_side)
}
