# Reviews

## 2027-01-09, of commit 7df4f7c

Inputs are count×error in one category, with a cap of 60 and the default settings, unless others are
named. All were pushed from a Rust caller into the released crate.

### Bugs

**1. A change that's held back can hide a later, large one altogether.** With `decimal_places: 0`, push
50000×1.6, 50000×2.4, 2000×4.8, 200000×2.4.
- Right answer: a rise from 2 to 5 at about case 100,000, and a fall at about 102,000. The errors
  double for ten times the minimum, with no noise, and whole numbers show that. NOTES.md keeps rule 7
  for "the changes that those places can show". README.md warns only that the next change can come
  later, or be lost if it's noisy and undoes the held one.
- What it did: no notice at all, overall or for the category when it's watched. Cases 0 to 114687,
  with the doubling among them, were dropped in silence.
- With 3 places, the same stream gives the rise at case 100207 and the fall at 102207. So does
  100000×2.4, 2000×4.8, 200000×2.4 with 0 places.
- These give no notice either. With 0 places: 500000×1.6, 500000×2.4, 1000×12, 100000×2.4, and
  20000×2, 20000×2.4, 1000×3.4, 100000×2.4. With 1 place: 20000×1.96, 20000×2.04, 1000×2.24,
  100000×2.04. With exponential noise on the first input, the rise was reported in 20 of 40 runs with
  0 places, and in all 40 with 3. (Those runs ended with 50000×2.4.)

**2. The older side of a change that's held back is dropped in silence.** With `decimal_places: 0`,
push 1000×2, 7000×2.4.
- Right answer: `last_silent_drop()` gives nothing, and `summary()` has all 8,000 cases. README.md
  says "Nothing is dropped for it", and NOTES.md that "its older side stays in the window". There's no
  burst here.
- What it did: cases 0 to 1279, with a mean of 2.088, were dropped with no notice. That's the whole
  baseline. With 6000×2.4 it's still there.
- The same cases go from a watched category after 1000×2, 10000×2.4, and with 1 place after 1000×2,
  20000×2.04.

### For the owner to decide
README.md or NOTES.md allows each of these, but each could hurt.

- **Two old bursts can hide a tripling for good.** 3000×2, 100×60, 3000×2, 100×60, 3000×2, 1000000×6
  gives no notice, and cases 0 to 9727 are dropped in silence. With either burst alone, it's reported.
  You've accepted misses after bursts, but README.md speaks of bursts "shortly before" a change, and
  here fifteen times the minimum lies between. With two bursts of 50 or 100 and calms of 2,000 to 5,000,
  22 of 256 doublings were missed. Is that within what you accepted?
- **A category that improved can be blamed.** With 0 places, push 1,024 cases that are by turns city
  1.83 and rural 7.14, and then 250 rounds of city 8.83 and three of rural 7.12. `within` is 4, and
  the parts are 3 for the city and +1 for rural, whose exact part is -0.0125. That's inside the
  promised 2 in the last place. A part had the wrong sign 17 times in 15,137 random notices. Should
  a part keep its sign?
- **A held change can make the next one very late, and look like two.** With 0 places, 100000×1.6,
  100000×2.4, 50000×3.4 gives its first notice 12,815 cases after the rise to 3.4, against 207 with 3
  places. It's "from 2 to 3", starting near case 100,000, and another "from 2 to 3" follows 16 cases
  later. This bears on the open question in NOTES.md.
- **A renamed category hides a stale model.** 1024×2 in "city" and then 1000×6 in "City" is 4.000 mix
  and 0.000 within, by the rule for fewer than 32 matched outcomes.
- These limits, which you've already settled, are as README.md gives them. Hard cases that lose their
  outcomes are a fall of 4.000 in the mix. Worse predictions that an easier mix cancels give no overall
  notice. 404×2, 1×60, 144×2, 9000×2.5 gives no notice. Bursts that begin to recur after a calm are a
  rise and then a fall.

### What else was tried
- 2,580 lone bursts and about 1,900 repeated days, with minimums from 2 to 10,000, shaped rushes and up
  to two million cases: no false notice.
- 540 halvings and doublings after 20 to 200 days with a rush, 7,656 steps with a burst just after
  them, and 8,887 noisy changes that were later undone: all reported.
- 1,500 permanent steps after a held change: all reported, with a range that holds the start.
- 4,327 steps after one burst, 13,158 runs of several steps and 5,914 gradual drifts. About 1% or
  fewer of each were missed, or reported only in part. Those that I read had a short baseline, or were
  the rest of a drift that had already had a notice.
- 15,137 notices recounted, with 0 to 3 places, up to 900 categories and missing outcomes. The scored
  counts were exact, each part was within 1.14 in the last place, and `within` within 1.45.
- A million categories (2.3 s), 250,000 watches (0.6 s), the extremes of each setting, the largest
  floats, and names that are empty, hold a NUL or differ only in how an accent is encoded: no panic or
  wrong answer. The small caller prints what README.md shows.

## 2027-01-09, a second review, of commit c89a9f1

This one looked where the first didn't: at what follows a notice, days with two rushes, heavy tails,
blame from thin evidence and the crate's use from Rust. Inputs are written as above, and all have the
default three places. The code is as it was at the first review, so its two bugs are still open.

### Bugs

**1. A day with two short rushes gives a false fall, again and again.** Push the same day 365 times:
700×2, 100×20, 200×2, 60×20.
- Right answer: no notice. Nothing ever changes, and each rush is at most half the minimum. README.md
  says that such a rush "that comes every day from the first is no change", and rule 7 that a short
  burst isn't reported. Either rush alone gives no notice.
- What it did: 11 notices, one every 32 days. The first, at case 37775, is a fall from 4.716 to 2.000,
  all of it within. No rise comes between them, so the model seems to keep getting better.
- With each error multiplied by a random 0.8 to 1.2, all of 100 runs of 90 days gave a notice. Without
  noise, 14 of 1,152 days with two rushes did, and 4 of 1,500 random ones. Three of those four were
  small rises.

**2. A clear step soon after a large one is missed for good, with no noise or burst.** Push 1000×60,
600×2, 1000000×3, as when a model is retrained and then goes stale again.
- Right answer: the fall, and then a rise from 2 to 3 near case 1600, by rule 7. Its baseline is three
  times the minimum. README.md allows a miss only if a short baseline "is also noisy or holds wild
  outcomes", and here every error in it is 2.
- What it did: the fall at case 1199, given as 60.000 to 4.231, and nothing more. A watched category
  misses the rise too.
- With 992×60 or 1008×60 first, or with nothing first, the rise is reported after 200 cases. It was
  missed for 4 of 16 consecutive lengths of the first run. With 50 for 60, and noise as in bug 1, it
  was missed in 68 of 100 runs after 1,000 cases, and in none after 1,008.
- The second step is also missed in 1000×60, 400×2, 1000000×4, in 1000×20, 500×2, 1000000×2.5 and in
  1000×60, 2000×2, 1000000×2.1. So it is in 1000×6, 1000×2, 1000000×2.01, though README.md lists as
  tested that "without noise, a permanent step of one in the last place is reported".

**3. A side can have fewer than 64 known outcomes.** With `min_cases: 32`, push 48×2, 10×60, 100×2,
1000×4.
- Right answer: at least 64 on each side. NOTES.md says so "whatever the minimum", and README.md that
  "a value below 64 still waits for 64".
- What it did: a notice at case 223 whose older side has 32. With `min_cases: 10`, 44×1, 16×60, 92×1,
  1000×3 gives one with 16. This is minor, since `min_cases` itself is met.

### For the owner to decide
README.md or NOTES.md allows each of these, but each could hurt.

- **One old case can decide the whole blame.** Push 4,096 cases of city 2, except that case 100 is in
  the isle. Then push rounds of isle 12 and three of hills 12. If that one isle case had an error of 12,
  the rise of 10 is all mix. If it had 2, it's all within, and 4.999 of it is the city's, which has no
  newer case. If it had 60, `within` is -48.000 and `mix` 57.986, and the city's errors of 2 are taken
  to have fallen by 48. The 32 matched outcomes are counted only on the newer side. Should the older
  side need some too?
- **A steady large category makes stale small ones pass for mix.** Push by turns city 2 and a street
  that never recurs, whose errors go from 2 to 8 at case 4096. That's 3.000 mix and 0.000 within. With
  20,000 random streets and noise, typically 16% was within. README.md warns of this only where fewer
  than 32 outcomes are matched, and here 104 are.
- **A few bursts, or a quiet weekend, can be a fall with no rise before it.** 2000×2, 100×6, 1000×2,
  100×6, 1000×2, 100×6, 25000×2 gives "2.335 to 2.000" at case 19215, nearly 15,000 cases after the
  last burst. Of 3,456 streams with three bursts, 38 gave a notice. With a rush on five days in seven,
  174 of 600 streams gave one in ten weeks. README.md warns of a rise and then a fall, and of daily
  cycles.
- **A burst needn't be near a change to spoil its notice.** 3547×2, 77×60, 2017×2, 20000×3 gives
  nothing until 4,390 cases after the rise. Then it gives the rise twice, 32 cases apart, and the first
  dates it to cases 3072 to 3583, when it began at 5641.
- **A high cap lets rare wild outcomes hide a halving from a long baseline.** The errors were
  exponential with a mean of 4, and halved after 10,000 cases. One in 5,000 was 1,440. With a cap of
  1,440, 17 of 100 runs had no notice 50,000 cases later. With a cap of 60, all had one within 450.

### What else was tried
- Halvings and doublings of lognormal and Pareto errors under three caps, changes in the rate of rare
  large errors, overshoots, warm-ups and rushes that get better or worse: all reported, except that a
  rise in that rate from 0 to 1 in 500 was missed in half the runs.
- Without noise: 4,000 single steps, 6,000 pairs of large steps at least 1,000 cases apart, 8,000 steps
  with a later burst and 8,000 pairs of bursts. There was no miss or false notice, and each starting
  range held its start.
- Lone bursts and single daily rushes with `significance` from 0.5 to 10⁻³⁰: no false notice.
- A change in the mix alone, with noise and up to 40,000 streets: typically 3% or less was within.
- A detector moved between 200 threads, 100,000 detectors at once, 12,000 made and dropped, watches
  released 850,000 times, a name of a megabyte, 20 million missing outcomes in a row, two million
  categories amid bursts, a minimum of a million and Unix times as predictions: no panic, wrong answer,
  slow case or leak of note.
