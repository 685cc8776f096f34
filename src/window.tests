import ./bucket { merged }
import ./change { Change }
import ./tally { Tally }

// Each case's error is its number. Every third one is rural, and has no outcome.
fn window_of(case_count: Size) -> Window {
  var window = Window.new()
  for number in 0..case_count {
    _ = if number % 3 == 0 {
      window.add(number, :missing, "rural")
    } else {
      window.add(number, :exact(number), "city")
    }
  }

  window
}

test "buckets double in size as they age" {
  sizes = window_of(1500).full.map(bucket => bucket.tally.scored)
  expect sizes == List.filled(4, 64) + List.filled(15, 32) + List.filled(16, 16)
}

test "a hundred thousand cases take few buckets" { expect window_of(100_000).full.size <= 9 * 16 }

test "merging loses no case, in any category" {
  window = window_of(3000)
  all = merged(window.full + [window.filling], window.history)
  expect all.tally == Tally { scored: 2000, missing: 1000, total: 3_000_000 }
  expect all.categories.get("city") == Tally { scored: 2000, total: 3_000_000 }
  expect all.categories.get("rural") == Tally { missing: 1000 }
  expect all.moments.count == 2000 and (all.moments.mean - 1500.0).abs() < 0.000001
}

test "dropping the past keeps the cases' numbers" {
  var window = window_of(1500)
  window.drop_oldest(5)
  expect window.full[0].first_case == (4 * 64 + 32) * 3 / 2 and window.filling.end() == 1500
}

test "buckets have the stream's numbers, though the window is given only every tenth case" {
  var window = Window.new()
  for at in 0..1000 { _ = window.add(7 + 10 * at, :exact(1), "city") }

  // The four oldest buckets have 64 cases each.
  expect (window.full[0].first_case, window.full[0].last_case) == (7, 7 + 10 * 63)
  expect (window.filling.first_case, window.filling.last_case) == (9927, 9997)

  window.drop_in_silence(1)
  window.drop_in_silence(2)
  dropped = window.silent_drop else panic("cases were dropped")
  expect (dropped.first_case, dropped.last_case) == (7, 7 + 10 * 191)
}

test "a held change keeps its place as buckets merge, until cases are dropped" {
  var window = Window.new()
  for number in 0..256 { _ = window.add(number, :exact(1), "city") }
  window.hold(Change { cut: 5, earliest_cut: 4, latest_cut: 9 })
  expect window.held_change() == Change { cut: 5, earliest_cut: 4, latest_cut: 9 }

  // The ten oldest buckets become five.
  for number in 256..416 { _ = window.add(number, :exact(1), "city") }
  expect window.held_change() == Change { cut: 3, earliest_cut: 2, latest_cut: 5 }

  window.drop_oldest(3)
  expect window.held_change() is none
}
