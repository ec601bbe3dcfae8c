# Notes

## Open questions about the spec
None.

## Rules that must always hold
1. A branch's true total lies between its reported bounds, and so do a surge's true growth and own
   growth, even where the baseline folded it away. So nothing that didn't grow is a surge.
2. The bounds are narrow enough to use. Those on own bytes and own growth are at most the branch's
   margin apart, and a branch within the limits that reaches the threshold plus that margin is always
   listed. README.md defines the margin for each.
3. A parent is never blamed for traffic or growth that's already assigned to a listed child.
4. Each request that's given to a working finder, even one of 0 bytes, is either counted or reported as
   refused, once and in one interval, with the rest of its batch. So the grand total and both numbers
   of requests are exact. A refused batch changes the number refused, and nothing else.
5. Each request that's counted bears the charge exactly once, in the total and in every branch that
   it's under, however the requests were batched. Every figure in bytes is in that weight.
6. There are never more counters than the budget, in the interval and its baseline together, and the
   options alone limit memory, whatever paths have come and whatever reports were made.
7. A baseline is exactly one ended interval, with its batches whole, and never changes until it's
   replaced. A comparison that's refused ends and changes nothing.
8. "If quiet" never makes a baseline of an interval that's empty, or has less than half of the scaled
   baseline's total.
9. No path, byte count or charge can make a call panic or loop forever.
10. A short request costs about the same, however long the earlier paths were and whatever their counts.

## Other rules that a user would notice
- A path may hold any bytes, and is never refused for its spelling, its length or its depth. It needn't
  begin with a slash, so "host/a" is under "host".
- For a branch that's too deep or too long, the bounds run from 0 to the upper bound of its nearest
  ancestor that isn't.
- A charge has no upper limit, and never makes up for a negative count. With a huge one, even requests
  of 0 bytes can be refused for overflowing the total.
- A share is from one millionth to 1, and a scale from one millionth to 1,000. Each is rounded to the
  nearest millionth, after its range is checked.
- Growth is worked out exactly, and only a surge's final bounds are rounded, outward. So own growth
  that's a fraction of a byte short of the threshold doesn't reach it, and two surges that differ by
  less than a byte may go by path.
- `Doubt` can be up to twice the largest total, so it's unsigned.
- Whether an interval is quiet is worked out exactly, from the rounded scale and the totals with their
  charges. So without a charge, one whose requests all have 0 bytes counts as empty. Refused requests
  have no say, and a baseline doesn't keep their number.
- `Replace` and `EndInterval` make a baseline even of an empty interval, and it's then like any other.
- Go's zero `Choice` is refused, so a caller can't replace the baseline by leaving it unset.
- If several things are wrong with a call, its error is for the choice, then the share, then the scale,
  and then the finder.
- A finder that runs out of memory, or meets one of the panics that README.md lists, loses its counts
  and returns `ErrStopped` from then on. The gateway and its other finders carry on. If that happens
  while a queued batch is being counted, a later call may be the first to get the error.
