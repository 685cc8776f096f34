# Forecast Error Change Finder

A library, written in Stet and called from Rust, that says when a model's prediction errors have
changed for good. Each notice says about when the change began, and how much of it comes from worse
predictions and how much from a different mix of easy and hard cases. It can also watch categories, each on
its own, and say which have gone stale.

## Try it

    stet release --lib rust drift.stet -o dist/rust
    cargo run --release --manifest-path hosts/rust/Cargo.toml

That builds the crate and runs [a small job](hosts/rust/src/main.rs) on made-up deliveries. First
more orders come from the country, and then roadworks make the model stale. Later the city gets
slower still, while a change in the mix hides that from the overall mean. It asks for tenths of a
minute, and prints, in part:

    Mean error changed by 1.900 minutes, starting between cases 4666 and 5036
      -0.100 within zones, and 2.000 from their mix
    Mean error changed by 2.700 minutes, starting between cases 9931 and 10099
      2.700 within zones, and 0.000 from their mix
        2.700 within city
        0.000 within rural
    Mean error in city changed by 6.800 minutes, starting between cases 9954 and 10036
    Mean error in city changed by 2.800 minutes, starting between cases 19695 and 20127

## Use it

Add `stet_drift = { path = "…/dist/rust" }` to your dependencies.

```rust
use stet_drift::{Detector, Settings};

fn main() -> Result<(), Box<dyn std::error::Error>> {
    // An error of more than 60 minutes counts as 60.
    let mut detector = Detector::new(&Settings::with_defaults(60.0))?;
    for case in 0..2000 {
        // Pass None for an outcome that's missing.
        let actual = Some(if case < 1600 { 32.0 } else { 37.0 });
        if let Some(notice) = detector.push(30.0, actual, "city")? {
            // This prints "5.000 = 5.000 within + 0.000 mix".
            println!("{} = {} within + {} mix", notice.change, notice.within, notice.mix);
        }
    }
    Ok(())
}
```

Push each case once, in order. Cases are numbered from 0, and `case_count()` gives the next number,
so that you can map them to dates. `summary()` describes the cases that are still in the window.

After a burst, old cases may be dropped with no notice. So may a few cases around an earlier step,
if they'd hide the next. `last_silent_drop()` describes the latest unbroken stretch of those, just as
a notice describes a side, and gives `None` until there has been one. Drops with no notice between
them make one stretch. A notice leaves the answer as it was, and the next such drop begins a new
stretch.

A category is *matched* if it has a known outcome on both sides of a notice. If at least 32 of the
newer side's known outcomes are in matched categories, each unmatched category is taken to have
shifted as those outcomes did on average, and the rest of its effect is mix. With fewer than 32, a
new category counts wholly as mix, so if categories hardly ever recur, a stale model can pass for
harder cases.

The split has other limits:
- A category with very few outcomes on one side can decide the whole split, so a new, hard zone can
  be blamed on the model.
- A steady large category can make stale small ones pass for mix, and a renamed one counts as new.
- Rounding can give a tiny part the wrong sign.

Shares are of scored cases, so hard cases that lose their outcomes look like an easier mix. Look at
each category's `missing` count before you trust such a fall. Worse predictions that an easier mix
cancels give no overall notice, so watch the categories too.

| Setting | Default | Meaning |
|-|-|-|
| `error_cap` | yours to choose | A larger error counts as this much, which limits what a wild outcome can hide. From 0.001 to 10¹². |
| `min_cases` | 200 | The fewest known outcomes on each side of a notice. Make it at least twice the longest burst that you'd ignore. A value below 64 still waits for 64. |
| `significance` | 0.002 | Between 0 and 1. Lower means fewer false alarms, and later notices. |
| `max_watched` | 0 | The most categories to watch, each on its own. |
| `decimal_places` | 3 | The places that each amount in a notice is rounded to: 0, 1, 2 or 3. A change that's too small to show in them isn't reported. |

| In a notice | Meaning |
|-|-|
| `change` | The change in mean absolute error, in your predictions' unit. It's the difference of the two reported means. Amounts are exact decimals, rounded to `decimal_places`. |
| `within` | The part from errors changing within categories. Above 0, the model got worse. |
| `within_parts` | Each category's part of `within`: the change in its exact mean, times the average of its two shares of scored cases. An unmatched one has the shift that it's taken to have. The parts add up to `within`, and each is at most 2 in the last place from its exact value. |
| `mix` | The part from the categories' shares changing. Above 0, the cases got harder. |
| `earliest_start`, `latest_start` | The estimated range of cases in which the change began, with both ends included. |
| `before`, `after` | Each side's first and last case, its counts of scored, missing and capped cases, its mean error, and the counts and mean of each category. |

## Choose the decimal places

`decimal_places` applies to every amount in both kinds of notice. An amount is still written with
three digits, so 4.2 shows as 4.200. Errors are still measured to a thousandth, and `summary()`,
`watched()` and `last_silent_drop()` keep their three places.

```rust
use stet_drift::{Detector, Settings};

fn main() -> Result<(), Box<dyn std::error::Error>> {
    let mut detector = Detector::new(&Settings { decimal_places: 1, ..Settings::with_defaults(60.0) })?;
    for case in 0..2000 {
        let actual = Some(if case < 1600 { 32.04 } else { 36.24 });
        if let Some(notice) = detector.push(30.0, actual, "city")? {
            // This prints "4.200, from 2.000 to 6.200".
            println!("{}, from {} to {}", notice.change, notice.before.mean_error, notice.after.mean_error);
        }
    }
    Ok(())
}
```

Each mean is rounded once, to the nearest, with halves going up. The other amounts are rounded so
that the notice adds up, and so may not be the nearest. In tenths, a rise from 3.234 to 5.057 is one
of 1.9, from 3.2 to 5.1.

**Choose enough places to show the smallest change that you care about.** A change is held back while
its two means round to the same amount, as 2.0 and 2.4 do with 0 places. Nothing is dropped for it,
and it's reported if it grows enough to show. Amid noise, that can take long for a mean that only just
shows. However long it's held, the next change that shows is reported with its own starting range,
and that notice's older side includes the cases on both sides of the held one.

## Watch categories

Set `max_watched`, and push with `push_and_watch`, which returns both kinds of notice. Plain `push`
is then rejected, since it would lose a category's notice.

```rust
use stet_drift::{Detector, Settings};

fn main() -> Result<(), Box<dyn std::error::Error>> {
    let mut detector = Detector::new(&Settings { max_watched: 10, ..Settings::with_defaults(60.0) })?;
    for case in 0..4048 {
        let (zone, usual) = if case % 2 == 0 { ("city", 32.0) } else { ("rural", 38.0) };
        let actual = Some(if case < 2048 { usual } else { 35.0 });
        let notices = detector.push_and_watch(30.0, actual, zone)?;
        if let Some(notice) = notices.overall {
            println!("overall: {}", notice.change);
        }
        if let Some(notice) = notices.category {
            // This prints "city: 3.000" and then "rural: -3.000". There's no overall notice.
            println!("{}: {}", notice.category, notice.change);
        }
    }
    Ok(())
}
```

A category takes a free place at its first known outcome that comes while there is one. From that
case on, it gets the notices that a separate detector would give if it were pushed only that
category's cases. Such a notice has the `category`, the `change`, the starting range and both sides.
Its case numbers are those of the whole stream. What's dropped from one window stays in the others.

| Call | What it does |
|-|-|
| `watched()` | Lists the watched categories in order of name. Each has the case `since` which it's been watched, the `summary` of its cases that haven't been dropped, and its `last_silent_drop`. |
| `unwatched_count()` | Counts the known outcomes that have ever found no free place. If it grows, the limit is too low. |
| `release(category)` | Forgets a category's watch and frees its place, which nothing else does. Returns whether it was being watched. Its next known outcome can take a place again. |

## How it works

Cases go into buckets of 16 known outcomes, which merge and double in size as they age. Whenever one
fills, the boundary that best divides the window is tested with ADWIN's bound. A clear difference is
reported if both sides have the minimum, each keeps its level through all four of its quarters, and
it's more than their bursts can account for. The older side is then dropped, and a bucket that clearly
holds both levels counts as part of it. The split is Kitagawa's: each cause is weighed at the average
of the other's old and new values.

Memory grows with the logarithm of the window's length, and with the number of categories in it and
in the last silent drop. A hundred million steady cases in one category took about a minute and
4 MB. They gave up to 4 false notices when the errors were exponentially distributed, and up to 15
when they were spread evenly. Daily rushes can make each case three times as slow, or more under a very large
`min_cases`. After 5,000 exponentially distributed errors, a doubling was typically reported in 215
cases, and a rise of a quarter in 740.

A watched case is searched twice, once overall and once in its category's window, so it takes up to
about twice as long. Each watch's memory grows with the logarithm of its length. It's about 1 KB at
first, 25 KB after a thousand cases and 60 KB after twenty thousand.

The test takes the cases to be independent, so a daily cycle that outlasts `min_cases` is reported as
changes. So, now and then, is a faint burst amid heavy noise.

A rush of up to half of `min_cases` that comes every day from the first is no change. Nor are two, if
the calms around them have at least `min_cases`. But if bursts begin to recur after a long calm, that
may be reported as a rise, and their end as a fall. A few bursts, or a weekend with no rush, can give
a fall with no rise before it.

A change amid daily rushes is reported later than it would be without them, often by a day or two,
and sometimes as two notices. In 3,000 simulated streams with no noise and one or two rushes of any
height, a halving or doubling after twenty days was missed once. After only two to five days, 12%
were missed. So were 3% of halvings that left the rush as it was, after twenty days.

If the older side holds a burst or a wild error, the search is repeated without it, so that a change
behind it is usually still found. But a notice counts every case, so a large burst near a change can
delay the notice, misdate it, distort its size or split it in two. Bursts thousands of cases before a
change can still hide, misdate or repeat it.

A clear and lasting step is reported if twice `min_cases` steady cases come before it, and at least
128, however large the step before those was. But a step of only a thousandth can be missed.

A change can be missed for good if its baseline is short, as at the start or soon after a notice,
and is also noisy or holds wild outcomes. After 550 errors of 2 with one of 60 among them, a rise to
3 is reported, but one to 2.5 may not be. A lower cap helps. Under a high cap, rare wild outcomes can
hide a change from a long baseline too. Two bursts shortly before a change hid it in 6% of simulated
streams, and `last_silent_drop()` shows any cases that went with them.

## What's proved, and what's tested

The proofs say what an answer holds. They don't say when a notice is given, or when cases are dropped
with no notice, so a detector that missed every change would meet them all.

These are proved, for every call that returns. A notice here is an overall one, unless it's called a
category's.

**Cases**
- A case is refused exactly when one of its numbers is NaN or infinite, and then nothing changes.
- A case is counted as missing exactly when it has no outcome. Pushing one gives neither kind of
  notice, and drops no case from the overall window.
- Any other case's error is the distance between its two numbers, or the cap if that's less, rounded to
  a thousandth in floating point. It counts as capped exactly when the distance is above the cap.
- `case_count()` is the number of cases accepted.

**Notices**
- `within + mix` is exactly `change`, which is exactly the difference of the two reported means.
- Each side's counts are those of the cases in its range, and its mean is that of their errors, with
  missing outcomes left out. The sides are adjacent, and end at the case just pushed.
- Each side has at least `min_cases` cases with known outcomes, and at least 64.
- Each side lists exactly the categories of its cases. Each of those has the counts and mean of its
  own cases, and their counts add up to the side's.
- The starting range begins in the older side and ends in the newer.
- No amount in either kind of notice has more places than `decimal_places`. Each mean in one is the
  exact mean rounded to that many, with halves going up. Means outside notices are rounded to three.

**Blame**
- `within_parts` lists exactly the categories on either side, and the parts add up to `within`.
- A category's part is zero if its mean is exactly the same on both sides, or it has no outcome on
  either.
- `within` and all its parts are zero if every matched category's mean is exactly the same on both
  sides.

Noisy errors hardly ever give exactly the same mean. Once a mean has moved at all, it's proved that the
amounts add up, but how they're divided between `within` and `mix`, and among categories, is only tested.

**Dropped cases**
- A notice covers the whole window, and leaves exactly its newer side there.
- Cases that are dropped with no notice are the oldest, and at least four times `min_cases` cases
  with known outcomes remain.
- `summary()` has the counts and mean of the cases that haven't been dropped.
- `last_silent_drop()` covers exactly the latest unbroken stretch of cases that were dropped with no
  notice, and has their counts, mean and categories, as a side does. Nothing but such a drop changes
  it, and it gives nothing before the first.

**Watched categories**
- A category starts being watched exactly when one of its known outcomes comes while fewer than
  `max_watched` are watched. `unwatched_count()` counts the known outcomes that found no free place.
- A category's watch gets all of that category's cases from then on, and no others. A push changes no
  other category's watch, and never ends one.
- A category's notice ends at the case just pushed, and starts no earlier than its watch. Each side
  has the counts and mean of that category's cases in its range, and at least `min_cases` known
  outcomes, and at least 64. The change is the difference of the two means, and the starting range
  begins in the older side and ends in the newer.
- `watched()` lists each watched category once, in order of name, with the start of its watch and
  the counts and mean of its cases that haven't been dropped.
- `release` says whether the category was watched, forgets its watch and changes nothing else.

It's also proved that working out an error never panics, and that the search for a change never reads
outside its buckets.

These are checked at run time: the settings' ranges when a detector is made, that `max_watched` is 0
for a plain `push`, that a held change still lies inside the window, and that the two rounded means
differ before each notice is given, so that `change` isn't zero.

These are only tested:
- Lasting changes are reported, after a burst or amid daily rushes too, while noise, short bursts
  and a repeated day with one or two rushes aren't. The tests also have examples of how bursts can
  spoil, hide or cause a notice.
- Without noise, a step of two thousandths or more is reported after twice `min_cases` steady cases,
  whatever level came before them.
- Nothing is dropped for a change that's held back, a burst doesn't make it show, and the next change
  that shows is reported once, with its own starting range. The longest hold tested is 100,000 cases.
- A stream gives the same changes with its missing outcomes left out.
- The starting range holds the true start, and is narrow.
- `within` and `mix` have the right sizes when a category's mean has moved. That includes the rule for
  unmatched categories.
- Each category's part is within 2 in the last place of its exact value. An unmatched one's is zero
  if the other categories' shifts cancel.
- A watched category's notices and silent drops are those of a separate detector, and the overall
  ones are the same whatever is watched or released.
- No call panics, a window takes few buckets, many watches don't make a push slow, and the Rust
  caller works.
