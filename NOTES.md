# Notes

## Open questions about the spec
None.

## Rules that must always hold
1. The two contributions add up to the reported change, and the categories' parts add up to `within`,
   to the last stated digit.
2. In either kind of notice, each side's counts are exactly those of the cases that I pushed in its
   range, or of the category's own. Each side has at least my minimum of known outcomes, and at least 64.
3. A missing outcome is never treated as a correct prediction, and has no effect on which changes
   are found.
4. My model isn't blamed for a change in the mix alone, and nor is a category whose mean didn't move.
5. A case that's refused changes nothing, and nor does asking a question.
6. A clear and lasting change is reported if my places can show it. An earlier change, reported or held
   back, doesn't hide it after a steady baseline of twice my minimum, and at least 128 cases. Noise, a
   short burst, and the same day over and over with one or two short rushes in it give no notice.
7. A notice's change isn't zero, and its starting range holds the boundary between its sides.
8. A notice drops exactly its older side, and nothing is dropped for a change that's held back. What
   I'm told was dropped with no notice is exactly what was, and the summary is that of what remains.
9. A category's notices are exactly those of a separate detector that's given its watched cases, with
   the whole stream's case numbers. So a change in the mix never causes or hides one.
10. A category keeps its place until I release it. Watching and releasing have no effect on overall
    notices, the summary or silent drops.
11. A push doesn't visit every watched category, and a watch's memory grows only with the logarithm
    of its length.
12. No amount in either kind of notice has more places than I asked for, apart from zeros at its end.
    The summary, the list of watched categories and silent drops always have three.

## Other rules
- A notice can come only on every 16th known outcome.
- If the bucket in which a step falls clearly holds both levels, it goes on the notice's older side,
  so that the next baseline is clean. The newer side meets the minimum without it.
- While a change is held back, only the cases since it are searched for the next. A past that would be
  dropped with no notice stays in the window, and is left out of the search, if it doesn't alter the
  older side's rounded mean. The held change is reported, with its own starting range, if its means come
  to round apart with no later change. Most of its older side, and most of the first half of its newer
  side, have to show that too, so a burst can't bring it out.
- After bursts and amid daily rushes, a missed change is better than a false notice. So a change must
  still be clear with the clearest burst left out. If there are others, it must also be three times what
  the largest could do to the gap, unless every remaining bucket is nearer to its own side's mean. And
  a side gives no notice while it has few buckets and looks like two short bursts, with a calm at the
  other side's level between them.
- The search is repeated without a burst if the older side differs clearly but didn't keep one level.
  If a change would be clear but for the errors' range, it's repeated without the cases around the older
  side's highest error. A notice counts what was left out, on a side where it doesn't reverse the change.
- Cases are dropped with no notice for two reasons, and only once four times the minimum has followed.
  - The older side didn't keep one level, and there's no change behind its burst. It's dropped up to its
    last lapse, or to just after the burst if that's sooner. If the newer side has a burst, or there has
    been a silent drop since the last notice, bursts seem to recur. The drop then also waits for twice
    as many known outcomes as the older side has, so that a daily rush doesn't cost the baseline.
  - The window begins with a few cases at another level, and a change is found without them. Its notice
    comes next. This isn't tried if the cases just before them went with no notice.
- With fewer than 32 newer outcomes in matched categories, a category with no known outcome on the
  newer side is taken to have shifted as the newer cases did on average.
- The smaller contribution is rounded and the larger takes the rest, so the larger may be up to 1.5 in
  the last place from its exact value. The categories' parts are each rounded, and what that leaves over
  is shared among those that shifted, starting with the ones that rounding took furthest the other way.
  So equal categories may differ by one in the last place.
- Names are ordered by their UTF-8 bytes, so "Zoo" comes before "city".
