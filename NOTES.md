# Notes

## Open questions about the spec
None.

## Rules that must always hold
1. The two contributions add up to the reported change, to the last stated digit.
2. A notice's case counts are exactly those of the cases that I pushed, on both sides.
3. Each side of a notice has at least my minimum of cases with known outcomes, and at least 64.
4. A missing outcome is never treated as a correct prediction, and has no effect on which changes
   are found.
5. My model isn't blamed for a change in the mix alone.
6. A case that's refused changes nothing.
7. A clear and lasting change is reported if my places can show it, and noise or a short burst isn't.
8. A notice's change isn't zero, and its starting range holds the boundary between its sides.
9. A notice drops exactly its older side, and the summary is that of the cases that remain.
10. What I'm told was dropped with no notice is exactly what was dropped.
11. The same day over and over, with only one or two short rushes in it, gives no notice.
12. A category's notices depend on its own watched cases alone, so a change in the mix never causes
    or hides one. They're exactly those of a separate detector, with the whole stream's case numbers.
13. In a category's notice, the counts are exactly those of its cases in each side's range, and each
    side meets rule 3.
14. The categories' parts add up to `within`, and a category whose mean didn't move is never blamed.
15. Watching and releasing have no effect on overall notices, the summary or silent drops.
16. A category keeps its place until I release it, and asking changes nothing.
17. A push doesn't visit every watched category, and a watch's memory grows only with the logarithm
    of its length.
18. No amount in either kind of notice has more places than I asked for, apart from zeros at its end.
    The summary, the list of watched categories and silent drops always have three.
19. An earlier change, reported or held back, doesn't hide a clear and lasting one after a steady
    baseline. Twice the fewest cases that rule 3 allows a side is enough of one.
20. Nothing is dropped for a change that's held back.

## Other rules
- The error is absolute, so early and late count alike.
- A case is pushed once, when its outcome is known or has been given up on.
- The window isn't saved. Pushing the same cases rebuilds it exactly.
- Each error is rounded to a thousandth as it comes in. A mean is rounded once, from its exact value,
  with halves going up.
- A notice's change is the difference of its two rounded means. So with 0 places, a rise from 2.4 to
  2.6 is a change of 1.
- The smaller contribution is rounded and the larger takes the rest, so the larger may be up to 1.5
  in the last place from its exact value.
- With fewer than 32 newer outcomes in matched categories, a category with no known outcome on the
  newer side is taken to have shifted as the newer cases did on average, and a new one not at all.
- The categories' parts of `within` are each rounded. What that leaves over is shared among those
  that shifted, starting with the ones that rounding took furthest the other way. So equal categories
  may differ by one in the last place.
- `push` is rejected if `max_watched` is above 0, since it can't return a category's notice.
- Names are ordered by their UTF-8 bytes, so "Zoo" comes before "city".
- A notice can come only on every 16th known outcome.
- If the bucket in which a step falls clearly holds both levels, it goes on the notice's older side,
  so that the next baseline is clean. The newer side meets the minimum without it.
- A change of less than a thousandth isn't reported. One whose two means round to the same amount is
  held back, and only the cases since it are searched for the next. That one's older side still
  begins with the window, so it counts the levels on both sides of the held change.
- A held change is reported, with its own starting range, if its means come to round apart with no
  later change. Most of its older side, and most of the first half of its newer side, have to show
  that too, so a burst can't bring it out.
- While a change is held back, a past that would be dropped with no notice stays in the window, and
  is left out of the search, if it doesn't alter the older side's rounded mean.
- If the older side differs clearly but didn't keep one level, as after a burst, the search is
  repeated without the burst. A change that this finds is reported, with the burst counted on a side
  where it doesn't reverse the change. If there's none, the older side is dropped with no notice, once
  four times the minimum has followed it. That goes up to its last lapse, or to just after the burst
  if that's sooner. If bursts seem to recur, the drop also waits for twice as many known outcomes as
  the older side has, so that a daily rush doesn't cost the baseline. They seem to if the newer side
  has one, or if there has been a silent drop since the last notice.
- If the window begins with a few cases at another level, and a change is found without them, they're
  dropped with no notice, once four times the minimum has followed them. The change's notice comes
  next. This isn't tried if the cases just before them went with no notice.
- If a change would be clear but for the errors' range, the search is repeated without the cases
  around the older side's highest error. A notice still counts them.
- After bursts, a missed change is better than a false notice. So a change must still be clear with
  the clearest burst left out. If there are others, the change must also be three times what the
  largest could do to the gap, unless every remaining bucket is nearer to its own side's mean.
- A side gives no notice while it has few buckets and looks like two short bursts, with a calm at the
  other side's level between them.
- Amid daily rushes too, a miss is better than a false notice. A halving or doubling of every error
  is found after a week or two of such days, but one that comes in the first few, or that's small
  beside the rush, can be missed.
- A gradual drift is reported as a series of steps, and each starting range is that of a step.
