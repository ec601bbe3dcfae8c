# Notes

## Open questions about the spec
- **What is "heavy"?** The spec doesn't say. The caller names a share of the interval's bytes when it
  asks for a report.
- **What if the bounds can't settle whether a branch is heavy?** It isn't listed. The spec forbids
  false blame, so a branch is listed only if its *lower* bound reaches the threshold. Its bytes then
  go to an ancestor, so a folder or the root can be listed for a file that's only just heavy.
- **May a parent of many spots be left out?** It can be, since each spot below it is taken at its upper
  bound and their doubts add up. With the defaults, a share of 1% and 80 spots below it, a tenant that
  had 2% of its own wasn't listed, though `MaxError` was a 57th of the threshold. The report could
  also have a list of branches that *may* be heavy, which would cover the last question too.
- **Are two spellings of a path the same path?** No. Paths are compared byte for byte, since only the
  gateway knows which spellings it routes alike. It should pass the path that it routed on.
- **Should one negative count refuse its whole batch?** It does. Go's `ContentLength` is -1 when it's
  unknown, so a gateway that passes that loses those batches, with an error. They could count as 0.

## Rules that must always hold
1. A branch's true total lies between its reported bounds.
2. The grand total is exact.
3. There are never more counters than the budget, and the options alone limit memory, whatever paths
   have come and whatever reports were made.
4. A parent is never blamed for traffic that's already assigned to a reported child.
5. The bounds are narrow enough to use, and a branch that's heavy beyond their doubt is never missed.
6. A batch counts once and whole, in one interval, or is refused and changes nothing.
7. No path or byte count can make a call panic or loop forever.

## Other rules that a user would notice
- A slash at the end makes a branch of its own: "/a/" is a child of "/a". Likewise "/" is the home
  page, and not the root. A path needn't begin with a slash, so "host/a" is under "host".
- A path may hold any bytes. It's never refused for its spelling, its length or its depth.
- A request of 0 bytes is accepted, and takes no counter.
- The threshold is the share of the total, rounded up, and at least 1 byte. A branch that has exactly
  that is heavy. A share is from one millionth to 1, and is rounded to the nearest millionth.
- Spots are in order of the lower bound on their own bytes, highest first, and then by path.
- The budget includes the root's counter, and is at least twice the depth limit, so that a whole path
  fits after a fold. The depth limit is at most 256.
- For a branch that's too deep or too long, the bounds run from 0 to the upper bound of its nearest
  ancestor that isn't.
- The library has no clock. An interval ends when the caller says so.
- If the library runs out of memory, that finder's counts are lost, and it returns `ErrStopped` from
  then on. The gateway and its other finders carry on. If that happens while a queued batch is being
  counted, its `Add` may have returned already, and a later call is the first to get the error.
- A finder also stops in that way if it would store over a billion counters, which takes 100 GB.
- Paths are hashed with a random key for each finder. No answer depends on the key.
