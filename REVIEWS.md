# Reviews

## 2027-01-07, at c358662
**No bug was found in the library.** One Go test raises false alarms, and five gaps are for the owner.

### What was tried
All of it went through the Go package, on a release build.
- 8,000 drawn finders of four intervals each, against exact counts: bounds, spots, surges, missed
  branches, baselines and refusals. They had the smallest and huge budgets, depths to 256, paths on
  each side of 32 and 64 bytes, odd bytes and doubled slashes, ties, totals near 2^63, scales from a
  millionth to 1,000 and charges to 2^50. Each also matched an uncharged finder with larger requests.
- Twelve goroutines adding good and bad batches, ending intervals and closing, on 4,800 finders. That
  included the race detector, cgo's pointer checks and one core. Nothing was lost, and nothing hung.
- Memory, under 15 sets of options and paths of changing lengths. The counters stayed within README's
  figure, except for 26 KB against 23 KB with a budget of 32.
- Time, with ties, deep paths, budgets to 2 million and 3,000 hash keys. None was out of proportion.
  The slowest call took 20 s, to list a million surges that were each 251 levels deep.
- README's example as a module of its own, and the edges of the options and the share.

### A test that fails on a right answer
`go test -run TestRacingBatchesLandWholeInOneBaseline -count=1500` failed 6 times with "a batch was
split", and so did this review's first plain `go test ./...`. No batch was split. In one case /x and
/y each went from 2,849 to 2,905, and the threshold was 59. Neither grew by that much, but the root
grew by 112, so it's rightly the one surge. The test allows only /x and /y, or nothing. It didn't fail
in 1,000 runs with `-race`, which the gate uses, but nothing rules that out.

### For the owner to decide
README.md or NOTES.md allows each of these, but they could hurt a user. Options are the defaults
unless they're given.

1. **One empty interval makes normal traffic an overload for good.** With `KeepBaseline`, end each
   interval by README's `EndAndCompare(0.02, 1, ReplaceIfQuiet)`. Each has /a 600 and /b 400, except
   that the third is empty, as when a gateway is drained. That one is quiet, so it becomes the
   baseline. From then on /a and /b are surges in every interval, until the caller uses `Replace`.
   Should an interval that shrank that much count as quiet?
2. **Steady growth is never a surge.** With the same call, keep /a at 1,000,000, and let /t start at 0
   and gain 1.9% of the total in each interval. After 60 it has two thirds of the traffic, and no surge
   was ever listed, since each interval became the next one's baseline. Should README warn of that?
3. **A heavy file can be reported as its folder, or as the root.** Add /t/big 10, then /u/0 to /u/19999
   with 10 each, and then /t/big 49,990. At a share of 0.2 it has just the threshold of 50,000, but the
   spots are /u and the root, whose own 50,000 are all that file's. This needs the file to be within
   `MaxError` of the threshold. Should a report name the branches that may be heavy?
4. **A tenant with eight times the threshold can be left out.** Add /t 4,000,000, then /0 to /45999,
   each followed by 15 of "/x", with 1,000 each, and then /t/0 to /t/99 with 500,000 each. At a share of
   0.005 the threshold is 500,000 and `MaxError` is only 44,000. The 100 files and the root are listed,
   and /t isn't, as the files' errors add up. The list in 3 would cover this too.
5. **One unknown length loses its whole batch.** A batch of /a 5 and /b -1, which is Go's
   `ContentLength` for a streamed reply, gets `ErrNegativeBytes`. A caller that only logs the error, as
   README's example does, loses every such batch, and no report shows that. Should README warn of it?
