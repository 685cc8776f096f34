# Notes

## Open questions about the spec
- **Should a change that the mix hides be reported?** The spec speaks of changes in the stream of
  errors, so only the overall mean is tested. If predictions get worse just as the cases get easier,
  and the mean stays put, there's no notice. A detector for each category sees that.
- **Which error is meant?** It's the absolute error, so early and late count alike. Each error is
  capped at a value that the caller chooses, since one wild outcome would otherwise hide every later
  change. A notice says how many were capped.
- **Can a missing outcome arrive later?** Not here. A case is pushed once, when its outcome is known
  or has been given up on.
- **Must the window outlive the Rust job?** Not here. Pushing the same cases rebuilds it exactly.

## Rules that must always hold
1. The two contributions add up to the reported change, to the last stated digit.
2. A notice's case counts are exactly those of the cases that I pushed, on both sides.
3. Each side of a notice has at least my minimum of cases with known outcomes.
4. A missing outcome is never treated as a correct prediction.
5. My model isn't blamed for a change in the mix alone.
6. A case that's refused changes nothing.
7. A clear and lasting change is reported, and noise or a short burst isn't.
