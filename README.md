# Forecast Error Change Finder

This library tells you when a model has gone stale. You push it each prediction with its actual
outcome and a category, and it gives you a notice when the errors have changed for good. The notice
says about when the change began, and splits it between worse predictions and a different mix of easy
and hard cases. The library is written in Stet and called from Rust. Read [its limits](#limits) before
you rely on it.

## Try it

Run these commands in this folder. They build the crate, and run
[a small job](hosts/rust/src/main.rs) on made-up deliveries.

    stet release --lib rust drift.stet -o dist/rust
    cargo run --release --manifest-path hosts/rust/Cargo.toml

First more orders come from the country, and then roadworks make the model stale. The job prints
these lines, among others:

    Mean error changed by 1.900 minutes, starting between cases 4666 and 5036
      -0.100 within zones, and 2.000 from their mix
    Mean error changed by 2.700 minutes, starting between cases 9931 and 10099
      2.700 within zones, and 0.000 from their mix

## Use it

Build the crate as above, and add `stet_drift = { path = "…/dist/rust" }` to your dependencies, with
the path to this folder in place of the dots. Then make a detector, and push each case once, in order,
when its outcome is known or you've given up on it.

```rust
use stet_drift::{Detector, Settings};

fn main() -> Result<(), Box<dyn std::error::Error>> {
    // An error of more than 60 minutes counts as 60.
    let mut detector = Detector::new(&Settings::with_defaults(60.0))?;
    for case in 0..2000 {
        // Pass None for an outcome that's missing.
        let actual = Some(if case < 1600 { 32.0 } else { 37.0 });
        if let Some(notice) = detector.push(30.0, actual, "city")? {
            // This prints "5.000 = 5.000 within + 0.000 mix".
            println!("{} = {} within + {} mix", notice.change, notice.within, notice.mix);
        }
    }
    Ok(())
}
```

A case's error is the distance between its prediction and its outcome, so early and late count alike.
Cases are numbered from 0, and `case_count()` gives the next number, so that you can map them to dates.

### What a notice holds

A notice compares an older and a newer stretch of cases, which are its two *sides*. Its amounts are
exact decimals, in the same unit as your predictions.

| Field | Meaning |
|-|-|
| `change` | The newer side's mean error, less the older side's. It's exactly `within + mix`. |
| `within` | The part from errors changing within categories. Above 0, the model got worse. |
| `mix` | The part from the categories' shares changing. Above 0, the cases got harder. |
| `within_parts` | Each category's part of `within`. It's the shift in the category's exact mean, times the average of its two shares of the known outcomes, to within 2 in the last place. |
| `earliest_start`, `latest_start` | The estimated range of cases in which the change began, with both ends included. |
| `before`, `after` | Each side's first and last case, its mean error, and the counts and mean of each category. It also counts the cases that are `scored` (their outcome is known), `missing` and `capped`. |

A category is *matched* if it has a known outcome on both sides. One that isn't has no shift of its
own. It's taken to have shifted as the newer side's outcomes in matched categories did on average, if
there are at least 32 of those, and the rest of its effect is mix.

### Settings

| Setting | Default | Meaning |
|-|-|-|
| `error_cap` | yours to choose | A larger error counts as this much, which limits what a wild outcome can hide. From 0.001 to 10¹². |
| `min_cases` | 200 | The fewest known outcomes on each side of a notice. Make it at least twice the longest burst that you'd ignore. A value below 64 still waits for 64. |
| `significance` | 0.002 | Between 0 and 1. Lower means fewer false alarms, and later notices. |
| `max_watched` | 0 | The most categories to [watch](#watch-categories), each on its own. |
| `decimal_places` | 3 | The places that each amount in a notice is rounded to: 0, 1, 2 or 3. A change that's too small to show in them isn't reported. |

Errors are measured to a thousandth. Each mean in a notice is then rounded once, with halves going
up, and `change` is the difference of the rounded means. So in tenths, a rise from 3.234 to 5.057 is
one of 1.9, which prints as 1.900.

A change is *held back* while its two means round to the same amount. Nothing is dropped for it, and
it's reported if it grows enough to show. The next change that shows gets its own starting range, and
its older side includes the cases on both sides of the held one.

### Which cases are kept

The detector keeps a *window* of recent cases, which `summary()` describes. A notice drops its older
side from the window. Old cases may also be dropped with no notice, after a *burst* (a short run of
unusual errors) or around an earlier step that would hide the next. `last_silent_drop()` describes the
latest unbroken stretch of those, if there has been one. A notice leaves that answer as it was, and the
next such drop begins a new stretch.

### Watch categories

The overall mean can hide a category that has gone stale. To watch categories each on its own, set
`max_watched`, and call `push_and_watch` in place of `push`, which is then rejected. It returns an
optional `overall` notice and an optional `category` one, as [the small job](hosts/rust/src/main.rs)
shows.

A category takes a place at its first known outcome that finds one free. From then on, it has its own
window, and gets the notices that a separate detector would give for its cases alone. They have the
`category`, the `change`, the starting range and both sides, with the whole stream's case numbers.

- `watched()` lists each watched category, with the case `since` which it's been watched, its `summary`
  and its `last_silent_drop`.
- `unwatched_count()` counts the known outcomes that have ever found no free place.
- `release(category)` forgets a watch and frees its place, which nothing else does. It returns whether
  there was one. The category's next known outcome can take a place again.

## Limits

A clear and lasting step is reported if twice `min_cases` steady cases come before it, and at least
128, however large the step before those was. A short burst isn't reported. Nor is a *rush* of up to
half of `min_cases` that comes every day from the first, or two, if the calms around them have at
least `min_cases`.

**A change can be missed, late or distorted.**
- A step of only a thousandth can be missed, and a smaller one is never reported.
- A change that's too small for `decimal_places` is held back, so choose enough places to show the
  smallest that you care about. Amid noise, one that only just shows can take long to be reported.
- A change can be missed for good if its baseline is short, as at the start or soon after a notice,
  and is also noisy or holds wild outcomes. After 550 errors of 2 with one of 60 among them, a rise to
  3 is reported, but one to 2.5 may not be. A lower cap helps.
- Under a high cap, rare wild outcomes can hide a change from a long baseline too.
- A change behind a burst is usually found. But a notice counts every case, so a large burst nearby
  can delay the notice, misdate it, distort its size or split it in two.
- Two bursts shortly before a change can hide it, and `last_silent_drop()` shows any cases that went
  with them. Bursts thousands of cases before a change can still hide, misdate or repeat it.
- A change amid daily rushes is reported later, often by a day or two, and sometimes as two notices.
  A halving or doubling of every error is found after a week or two of such days, but a change that
  comes in the first few, or that's small beside the rush, can be missed.
- Worse predictions that an easier mix cancels give no overall notice, so watch the categories too.
- A gradual drift is reported as a series of steps, and each starting range is that of a step.

**A notice can be false.**
- Noise alone gives one now and then, and so does a faint burst amid heavy noise.
- The cases are taken to be independent, so a daily cycle that outlasts `min_cases` is reported as
  changes.
- If bursts begin to recur after a long calm, that may be reported as a rise, and their end as a fall.
- A few bursts, or a weekend with no rush, can give a fall with no rise before it.

**The split can put the blame in the wrong place.**
- With fewer than 32 newer outcomes in matched categories, a new category counts wholly as mix. So if
  categories hardly ever recur, a stale model can pass for harder cases.
- A category with very few outcomes on one side can decide the whole split, so a new, hard zone can
  be blamed on the model.
- A steady large category can make stale small ones pass for mix, and a renamed one counts as new.
- Shares are of known outcomes, so hard cases that lose their outcomes look like an easier mix. Look
  at each category's `missing` count before you trust such a fall.
- `within`, `mix` and the parts are rounded so that they add up, and so may not be the nearest.
  Rounding can give a tiny part the wrong sign.

**It takes time and memory, and saves nothing.**
- Memory grows with the logarithm of the window's length, and with the number of categories in it and
  in the last silent drop. Each watch's memory grows with the logarithm of its length.
- A watched case takes up to about twice as long. Daily rushes can make each case three times as
  slow, or more under a very large `min_cases`.
- The window isn't saved. Pushing the same cases again rebuilds it exactly.

## How it works

Cases go into buckets, which merge and double in size as they age. Whenever one fills, the boundary
that best divides the window is tested with ADWIN's bound. A clear difference is reported if both sides
have the minimum, each keeps its level through all four of its quarters, and bursts can't account for
it. The split is Kitagawa's, which weighs each cause at the average of the other's old and new values.
[NOTES.md](NOTES.md) has the finer rules.

| In simulations of | The result was |
|-|-|
| 100 million steady cases in one category | A minute and 4 MB, and up to 4 false notices with exponential errors, or 15 with evenly spread ones |
| One watch | 1 KB at first, 25 KB after 1,000 cases and 60 KB after 20,000 |
| A change after 5,000 exponential errors | A typical delay of 215 cases for a doubling, and 740 for a rise of a quarter |
| A halving or doubling amid daily rushes, with no noise | 12% missed after two to five days, and 1 in 3,000 after twenty, or 3% of halvings that left the rush as it was |
| A change shortly after two bursts | 6% missed |

## What's proved, and what's tested

The proofs say what an answer holds, for every call that returns. They don't say when a notice is given
or cases are dropped, so a detector that missed every change would meet them all. These are proved:

- A case is refused exactly when one of its numbers is NaN or infinite, and then nothing changes. Any
  other is counted once, and its error is capped and rounded to a thousandth in floating point. It
  counts as capped exactly when its error is above the cap.
- A case counts as missing exactly when it has no outcome. It gives no notice, drops nothing from the
  overall window, and is left out of every mean.
- In both kinds of notice, each side has the counts and rounded mean of the cases in its range, or of
  the category's own, and at least `min_cases` known outcomes, and at least 64. `change` is the
  difference of those means. The starting range begins in the older side and ends in the newer, which
  ends at the case just pushed. No amount has more places than you asked for.
- An overall notice covers the whole window, and leaves exactly its newer side there. Each side lists
  exactly its categories, with their own counts and means.
- `within + mix` is exactly `change`, and the categories on either side have parts that add up to
  `within`. A category's part is zero if its mean is exactly the same on both sides, or it has no
  outcome on either. `within` and all its parts are zero if no matched category's mean moved.
- Cases that leave the overall window with no notice are the oldest, and at least four times
  `min_cases` known outcomes remain. `last_silent_drop()` describes exactly the latest stretch of them,
  and `summary()` the cases that haven't been dropped.
- A category takes a place exactly as described above, and its watch then gets all of its cases and no
  others. A push changes no other category's watch. `watched()` lists each watch once, in order of name,
  with the right summary. `unwatched_count()` is exact, and `release` changes nothing but its one watch.
- Working out an error never panics, and the search for a change never reads outside its buckets.

These are checked at run time: the settings' ranges, that `max_watched` is 0 for a plain `push`, that a
held change still lies inside the window, and that each notice's `change` isn't zero.

These are only tested:
- Lasting changes are reported, while noise, short bursts and daily rushes aren't, as far as
  [Limits](#limits) says. The starting range holds the true start, and is narrow.
- A change is held back as described above, for as long as 100,000 cases, and a burst doesn't make it
  show.
- A stream gives the same changes with its missing outcomes left out.
- `within`, `mix` and the parts have the right sizes once any category's mean has moved at all, as it
  nearly always has amid noise. That includes the rule for unmatched categories.
- A watched category's notices and silent drops are those of a separate detector, and the overall ones
  are the same whatever is watched or released.
- No call panics, a window takes few buckets, many watches don't make a push slow, and the Rust caller
  works.

To check all of this, run `stet prove --thorough` and then `stet test --thorough --scripts`.
