# Reviews

## 2027-01-07, at c358662
**No bug was found in the library.** One Go test raises false alarms, and five gaps are for the owner.

### What was tried
All of it went through the Go package, on a release build.
- 8,000 drawn finders of four intervals each, against exact counts: bounds, spots, surges, missed
  branches, baselines and refusals. They had the smallest and huge budgets, depths to 256, paths on
  each side of 32 and 64 bytes, odd bytes and doubled slashes, ties, totals near 2^63, scales from a
  millionth to 1,000 and charges to 2^50. Each also matched an uncharged finder with larger requests.
- Twelve goroutines adding good and bad batches, ending intervals and closing, on 4,800 finders. That
  included the race detector, cgo's pointer checks and one core. Nothing was lost, and nothing hung.
- Memory, under 15 sets of options and paths of changing lengths. The counters stayed within README's
  figure, except for 26 KB against 23 KB with a budget of 32.
- Time, with ties, deep paths, budgets to 2 million and 3,000 hash keys. None was out of proportion.
  The slowest call took 20 s, to list a million surges that were each 251 levels deep.
- README's example as a module of its own, and the edges of the options and the share.

### A test that fails on a right answer
`go test -run TestRacingBatchesLandWholeInOneBaseline -count=1500` failed 6 times with "a batch was
split", and so did this review's first plain `go test ./...`. No batch was split. In one case /x and
/y each went from 2,849 to 2,905, and the threshold was 59. Neither grew by that much, but the root
grew by 112, so it's rightly the one surge. The test allows only /x and /y, or nothing. It didn't fail
in 1,000 runs with `-race`, which the gate uses, but nothing rules that out.

### For the owner to decide
README.md or NOTES.md allows each of these, but they could hurt a user. Options are the defaults
unless they're given.

1. **One empty interval makes normal traffic an overload for good.** With `KeepBaseline`, end each
   interval by README's `EndAndCompare(0.02, 1, ReplaceIfQuiet)`. Each has /a 600 and /b 400, except
   that the third is empty, as when a gateway is drained. That one is quiet, so it becomes the
   baseline. From then on /a and /b are surges in every interval, until the caller uses `Replace`.
   Should an interval that shrank that much count as quiet?
2. **Steady growth is never a surge.** With the same call, keep /a at 1,000,000, and let /t start at 0
   and gain 1.9% of the total in each interval. After 60 it has two thirds of the traffic, and no surge
   was ever listed, since each interval became the next one's baseline. Should README warn of that?
3. **A heavy file can be reported as its folder, or as the root.** Add /t/big 10, then /u/0 to /u/19999
   with 10 each, and then /t/big 49,990. At a share of 0.2 it has just the threshold of 50,000, but the
   spots are /u and the root, whose own 50,000 are all that file's. This needs the file to be within
   `MaxError` of the threshold. Should a report name the branches that may be heavy?
4. **A tenant with eight times the threshold can be left out.** Add /t 4,000,000, then /0 to /45999,
   each followed by 15 of "/x", with 1,000 each, and then /t/0 to /t/99 with 500,000 each. At a share of
   0.005 the threshold is 500,000 and `MaxError` is only 44,000. The 100 files and the root are listed,
   and /t isn't, as the files' errors add up. The list in 3 would cover this too.
5. **One unknown length loses its whole batch.** A batch of /a 5 and /b -1, which is Go's
   `ContentLength` for a streamed reply, gets `ErrNegativeBytes`. A caller that only logs the error, as
   README's example does, loses every such batch, and no report shows that. Should README warn of it?

## 2027-01-07, at c1a14a2
**No bug was found.** This review looked where the one above didn't, and has six more gaps for the
owner. That one's five gaps are still open, and its test hasn't changed.

### What was tried
All of it went through the Go package, on a release build.
- The code for each of x86-64's three vector widths, on 1,500 drawn finders. The answers were the same.
- Running out of memory: 6,500 runs that each failed one allocation, and a real limit on the process.
  Each gave `ErrStopped` or the right answers, `Close` freed everything, and another finder carried on.
- Two minutes of 200 goroutines adding 315 million requests while 16 ended intervals, under Go's
  profiler. The totals added up, the process's memory stayed level, and no comparison took over 26 ms.
- Paths of 5 GB and paths next to unreadable memory, batches of 20 million, 4.4 billion requests in one
  interval, the queue's memory, and a process with no file descriptors left.
- A real `net/http` proxy with odd URLs, and README's example built as static, PIE, unoptimized and
  hardened, with `-asan`, and in a folder with a space.
- The benchmark before and after the charge was added. Without a charge, it's no slower and no larger.
- The Go tests, eight times each with `-cpu 1,2,16`. None failed.

### For the owner to decide
Nothing rules these out, but they could hurt a user. Options are the defaults unless they're given.

6. **A scan of "//" paths is blamed on the home page.** Add //scan0.php to //scan19.php with 100 each.
   Go's server passes such paths on as they are. At a share of 0.2 the one spot is "/", with 2,000 of its
   own, though nobody asked for the home page. Should README tell callers to merge slashes first?
7. **A folder that's named with its slash seems idle.** Add /acme/img/a.png 900. `Bounds("/acme/")` and
   `Bounds("/")` are both 0..0, with no error. NOTES.md and the Go comment explain that, but README
   says only that `Bounds` "answers for any branch that you name". Should it warn of that?
8. **One huge count shuts out the rest of its interval.** A tenant's backend answers a HEAD with
   `Content-Length: 9223372036854775807`, and the gateway passes that on as the interval's first count.
   Each later batch with any bytes gets `ErrTotalTooLarge`, and the report has 1 request and no sign of
   the others. Should README say to pass the bytes that were sent? That would cover 5 too.
9. **After a flood has become the baseline, a new overload can pass as quiet.** With `KeepBaseline`, add
   /flood/0 to /flood/99999, each followed by 14 of "/x", with 1,000 each, and /a 100,000. Call
   `EndInterval`. Then add /a 100,000 and /new 150,000, and call `EndAndCompare(0.02, 1, ReplaceIfQuiet)`.
   /new grew by 30 times the threshold, but `Doubt` is 183,000, so nothing is listed. That interval
   becomes the baseline, so /new isn't listed later either. Should such doubt count as quiet?
10. **With a high `MaxPathBytes`, chosen paths make all the others slow.** Set it to 8,192. In each of five
    intervals, add 8,000 paths of one level and 8,192 bytes, with counts of 100, 200 and so on. Then add
    /0 to /3999999, each followed by 15 of "/x", with 100 each. Those short requests took 35 s in all,
    against 0.9 s with the 8,000 counts in reverse order. A like load with a `MaxDepth` of 256 took 34 µs a
    request. With the default limit and 512-byte paths it was 1.4 s, and with drawn counts 1.9 s. Should
    README say that raising the limit lets strangers cost time, as well as memory?
11. **A gateway that vendors its modules can't build.** After README's steps, run `go mod vendor` and
    `go run .`. It stops with "lib/hotspot.h: No such file or directory". Should vendoring work?
