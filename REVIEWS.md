# Reviews

## 2027-01-09, of commit 7df4f7c

Inputs are count×error in one category, with a cap of 60 and the default settings, unless others are
named. All were pushed from a Rust caller into the released crate.

### Bugs

**1. A change that's held back can hide a later, large one altogether.** With `decimal_places: 0`, push
50000×1.6, 50000×2.4, 2000×4.8, 200000×2.4.
- Right answer: a rise from 2 to 5 at about case 100,000, and a fall at about 102,000. The errors
  double for ten times the minimum, with no noise, and whole numbers show that. NOTES.md keeps rule 7
  for "the changes that those places can show". README.md warns only that the next change can come
  later, or be lost if it's noisy and undoes the held one.
- What it did: no notice at all, overall or for the category when it's watched. Cases 0 to 114687,
  with the doubling among them, were dropped in silence.
- With 3 places, the same stream gives the rise at case 100207 and the fall at 102207. So does
  100000×2.4, 2000×4.8, 200000×2.4 with 0 places.
- These give no notice either. With 0 places: 500000×1.6, 500000×2.4, 1000×12, 100000×2.4, and
  20000×2, 20000×2.4, 1000×3.4, 100000×2.4. With 1 place: 20000×1.96, 20000×2.04, 1000×2.24,
  100000×2.04. With exponential noise on the first input, the rise was reported in 20 of 40 runs with
  0 places, and in all 40 with 3. (Those runs ended with 50000×2.4.)

**2. The older side of a change that's held back is dropped in silence.** With `decimal_places: 0`,
push 1000×2, 7000×2.4.
- Right answer: `last_silent_drop()` gives nothing, and `summary()` has all 8,000 cases. README.md
  says "Nothing is dropped for it", and NOTES.md that "its older side stays in the window". There's no
  burst here.
- What it did: cases 0 to 1279, with a mean of 2.088, were dropped with no notice. That's the whole
  baseline. With 6000×2.4 it's still there.
- The same cases go from a watched category after 1000×2, 10000×2.4, and with 1 place after 1000×2,
  20000×2.04.

### For the owner to decide
README.md or NOTES.md allows each of these, but each could hurt.

- **Two old bursts can hide a tripling for good.** 3000×2, 100×60, 3000×2, 100×60, 3000×2, 1000000×6
  gives no notice, and cases 0 to 9727 are dropped in silence. With either burst alone, it's reported.
  You've accepted misses after bursts, but README.md speaks of bursts "shortly before" a change, and
  here fifteen times the minimum lies between. With two bursts of 50 or 100 and calms of 2,000 to 5,000,
  22 of 256 doublings were missed. Is that within what you accepted?
- **A category that improved can be blamed.** With 0 places, push 1,024 cases that are by turns city
  1.83 and rural 7.14, and then 250 rounds of city 8.83 and three of rural 7.12. `within` is 4, and
  the parts are 3 for the city and +1 for rural, whose exact part is -0.0125. That's inside the
  promised 2 in the last place. A part had the wrong sign 17 times in 15,137 random notices. Should
  a part keep its sign?
- **A held change can make the next one very late, and look like two.** With 0 places, 100000×1.6,
  100000×2.4, 50000×3.4 gives its first notice 12,815 cases after the rise to 3.4, against 207 with 3
  places. It's "from 2 to 3", starting near case 100,000, and another "from 2 to 3" follows 16 cases
  later. This bears on the open question in NOTES.md.
- **A renamed category hides a stale model.** 1024×2 in "city" and then 1000×6 in "City" is 4.000 mix
  and 0.000 within, by the rule for fewer than 32 matched outcomes.
- These limits, which you've already settled, are as README.md gives them. Hard cases that lose their
  outcomes are a fall of 4.000 in the mix. Worse predictions that an easier mix cancels give no overall
  notice. 404×2, 1×60, 144×2, 9000×2.5 gives no notice. Bursts that begin to recur after a calm are a
  rise and then a fall.

### What else was tried
- 2,580 lone bursts and about 1,900 repeated days, with minimums from 2 to 10,000, shaped rushes and up
  to two million cases: no false notice.
- 540 halvings and doublings after 20 to 200 days with a rush, 7,656 steps with a burst just after
  them, and 8,887 noisy changes that were later undone: all reported.
- 1,500 permanent steps after a held change: all reported, with a range that holds the start.
- 4,327 steps after one burst, 13,158 runs of several steps and 5,914 gradual drifts. About 1% or
  fewer of each were missed, or reported only in part. Those that I read had a short baseline, or were
  the rest of a drift that had already had a notice.
- 15,137 notices recounted, with 0 to 3 places, up to 900 categories and missing outcomes. The scored
  counts were exact, each part was within 1.14 in the last place, and `within` within 1.45.
- A million categories (2.3 s), 250,000 watches (0.6 s), the extremes of each setting, the largest
  floats, and names that are empty, hold a NUL or differ only in how an accent is encoded: no panic or
  wrong answer. The small caller prints what README.md shows.
