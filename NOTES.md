# Notes

## Open questions about the spec
None.

## Rules that must always hold
1. A branch's true total lies between its reported bounds.
2. The grand total is exact, and so is the number of requests, including those of 0 bytes.
3. There are never more counters than the budget, in the interval and its baseline together, and the
   options alone limit memory, whatever paths have come and whatever reports were made.
4. A parent is never blamed for traffic that's already assigned to a reported child.
5. The bounds are narrow enough to use, and a branch that's heavy beyond their doubt is never missed.
6. Each request that's given to a working finder is either counted or reported as refused, once and in
   one interval, with the rest of its batch. A refused batch changes that number and nothing else.
7. No path, byte count or charge can make a call panic or loop forever.
8. A surge's true growth and own growth lie between their bounds, even where the baseline folded it
   away. So nothing that didn't grow is a surge, and no parent is blamed for a listed child's growth.
9. Bounds on own growth are at most the branch's margin apart, and a branch within the limits whose
   own growth reaches the threshold plus its margin is always listed.
10. A baseline is exactly one ended interval, with its batches whole, and never changes until it's
    replaced. A comparison that's refused ends and changes nothing.
11. Each request that's counted bears the charge exactly once, in the total and in every branch that
    it's under, however the requests were batched. Every figure in bytes is in that weight.
12. "If quiet" never makes a baseline of an interval that's empty, or has less than half of the scaled
    baseline's total.
13. A short request costs about the same, however long the earlier paths were and whatever their counts.

## Other rules that a user would notice
- A branch is listed only if its *lower* bound reaches the threshold, and there's no list of those
  that may be heavy. The bytes of one that's left out go to an ancestor, so a folder or the root can
  be listed for a file that's only just heavy. The same goes for growth.
- One negative count refuses its whole batch. That includes the -1 of an unknown `ContentLength`,
  even if the charge would make up for it.
- Refused requests have no say in whether an interval is quiet, and a baseline doesn't keep their number.
- A charge has no upper limit. A batch is refused if its bytes and charges together would take the
  total past 2^63 - 1, so with a huge charge even requests of 0 bytes can be.
- A slash at the end makes a branch of its own: "/a/" is a child of "/a". Likewise "/" is the home
  page, and not the root. A path needn't begin with a slash, so "host/a" is under "host".
- A path may hold any bytes. It's never refused for its spelling, its length or its depth.
- A request of 0 bytes is accepted. It takes counters only if there's a charge.
- The threshold is the share of the total, rounded up, and at least 1 byte. A branch that has exactly
  that is heavy. A share is from one millionth to 1, and is rounded to the nearest millionth.
- Spots are in order of the lower bound on their own bytes, highest first, and then by path.
- The budget includes the root's counter, and is at least twice the depth limit, so that a whole path
  fits after a fold. With a baseline, each interval gets half of it, rounded down, so it's at least
  four times the depth limit. The depth limit is at most 256.
- For a branch that's too deep or too long, the bounds run from 0 to the upper bound of its nearest
  ancestor that isn't.
- A scale is from one millionth to 1,000, and is rounded to the nearest millionth. As with a share,
  the range is checked before the rounding.
- A comparison is refused if the scale times the baseline's total is over 2^63 - 1. The doubt can
  still be up to twice that, so it's unsigned.
- Growth is worked out exactly, and only a surge's final bounds are rounded, outward. So own growth
  that's a fraction of a byte short of the threshold doesn't reach it.
- Surges are ordered by their rounded bounds, so two that differ by less than a byte may go by path.
- Half of the scaled baseline's total is worked out exactly, from the rounded scale. The totals include
  the charges, so without a charge an interval whose requests all have 0 bytes counts as empty.
- `Replace` and `EndInterval` make a baseline even of an empty interval, and it's then like any other.
- Go's zero `Choice` is refused, so a caller can't replace the baseline by leaving it unset.
- The library has no clock. An interval ends when the caller says so.
- If the library runs out of memory, that finder's counts are lost, and it returns `ErrStopped` from
  then on. The gateway and its other finders carry on. If that happens while a queued batch is being
  counted, its `Add` may have returned already, and a later call is the first to get the error.
- A finder also stops in that way if it would store over a billion counters, which takes 100 GB,
  or if one interval counted or refused 2^63 requests, which takes centuries.
- Paths are hashed with a random key for each finder. No answer depends on the key.
