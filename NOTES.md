# Notes

## Open questions about the spec
- **What is "heavy"?** The spec doesn't say. The caller names a share of the interval's bytes when it
  asks for a report.
- **What if the bounds can't settle whether a branch is heavy?** It isn't listed. The spec forbids
  false blame, so a branch is listed only if its *lower* bound reaches the threshold.
- **Are two spellings of a path the same path?** No. Paths are compared byte for byte, since only the
  gateway knows which spellings it routes alike. It should pass the path that it routed on.

## Rules that must always hold
1. A branch's true total lies between its reported bounds.
2. The grand total is exact.
3. There are never more counters than the budget, and long or deep paths can't make memory grow.
4. A parent is never blamed for traffic that's already assigned to a reported child.
5. The bounds are narrow enough to use, and a branch that's clearly heavy is never missed.
6. A batch counts once and whole, in one interval, or is refused and changes nothing.
