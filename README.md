# hotspot

This library tells a Go gateway whether an overload comes from one file, one folder or a whole tenant.
You give it the path and the size of each request. At the end of each interval it lists the most
specific places that had a large share of the bytes. It can also list what grew since a normal interval.

Its memory is fixed, however many different paths come. To stay within it, the library folds the
counts of quiet paths into their folders, so it gives each count as a lower and an upper bound. It's
written in Stet, whose compiler proves that the true count lies between those. The Go package in
hosts/go calls it through cgo, and that package is only tested.

## Find the hot spots
You need Stet, a C compiler and Go 1.22 or later. First build the library, in this folder.

    stet release hotspot.stet --lib c -o hosts/go/lib

Then add it to your own module, and run the program below. Here this project is in ../hotspot.

    go mod edit -require hotspot@v0.0.0 -replace hotspot=../hotspot/hosts/go

```go
package main

import (
	"fmt"
	"log"

	"hotspot"
)

func main() {
	finder, err := hotspot.New(hotspot.Options{Budget: 4096})
	if err != nil {
		log.Fatal(err)
	}
	defer finder.Close()

	// Any number of goroutines may add batches.
	err = finder.Add([]hotspot.Request{
		{Path: "/acme/video/launch.mp4", Bytes: 700},
		{Path: "/acme/img/a.png", Bytes: 120},
		{Path: "/acme/img/b.png", Bytes: 130},
		{Path: "/globex/index.html", Bytes: 50},
	})
	if err != nil {
		log.Print(err)
	}

	// List the branches that have at least 20% of the bytes, and start the next interval.
	report, err := finder.EndInterval(0.2)
	if err != nil {
		log.Fatal(err)
	}
	for _, spot := range report.Spots {
		fmt.Printf("%q %d..%d of %d\n", spot.Path, spot.Own.Lower, spot.Own.Upper, report.Total)
	}
}
```

    "/acme/video/launch.mp4" 700..700 of 1000
    "/acme/img" 250..250 of 1000

The video is listed, and its folder and its tenant aren't, since it explains their traffic. Neither
image has 20% alone, so their folder is listed for both.

In a gateway, have each worker add batches of a few hundred requests, and call `EndInterval` on a
timer, since the library has no clock. `Peek` gives the same report without ending the interval.

To see more, run `go run ./demo` in hosts/go. It plays a gateway through three short overloads, one
that lasts several intervals, and a retry storm.

## What to pass
A *branch* is a path cut off before a slash, or at its end. So "/acme/img/a.png" is under the branches
"/acme", "/acme/img" and itself. Every path is also under the *root*, which is `""`.

- **Pass the path that you routed on, without its query.** Paths are compared byte for byte.
- **Merge doubled slashes first.** "//scan.php" is under "/", which is the home page and not the root.
  So a scan of such paths would be blamed on the home page.
- **Pass the bytes that were really sent, and not a declared length.** A `ContentLength` is -1 for a
  streamed reply, and a backend can declare one so large that no other batch fits. To rank by
  requests, give each one 1 byte.
- **One bad count loses its whole batch.** `Add` refuses a batch that has a negative count, or that
  would take the interval's total past 2^63 - 1.
- **Give `Bounds` a folder's name without a slash at its end.** It returns the bounds for any branch
  that you name, but "/acme/img/" is another branch, under "/acme/img". In the example it has 0 bytes.

## Read a report
A branch that's listed is a *spot*. It has bounds on its `Total`, which is all the bytes under it, and
on its `Own` bytes, which leave out the spots below it. The root is a spot when the traffic that's
left over is large enough.

| Field | What it holds |
|-|-|
| `Spots` | The spots, in order of `Own.Lower`, highest first, and then by path. |
| `Total` | All the bytes in the interval, exactly. |
| `Threshold` | Your share of `Total`, rounded up, and at least 1. A branch is listed if the lower bound on its own bytes reaches this. |
| `MaxError` | The most that the bounds on a spot's `Total` are apart. A larger `Budget` lowers it. |
| `Requests` | The exact number of requests that were counted, including those of 0 bytes. |
| `Refused` | The exact number in batches that were refused. They're in no other figure, so unless this is 0, the report leaves out some traffic. |
| `Truncated` | The bytes of requests whose paths went past `MaxDepth` or `MaxPathBytes`. Those still count toward the branches above that point. |
| `Counters` | The number of counters in use. |

**A branch that's near the threshold may be left out.** It's only sure to be listed if its own bytes
reach `Threshold` plus its *margin*, which is `MaxError` × (1 + the number of spots below it). So a
parent of many spots may be left out even when `MaxError` is small. The bytes of a branch that's left
out go to an ancestor, so a folder or the root can be listed in place of one busy file.

## Options
| Option | Default | What it sets |
|-|-|-|
| `Budget` | 16,384 | The most counters, including the root's. It's at least twice `MaxDepth`. Each takes up to about 130 bytes, and one whose path has 64 or more needs room for that too. |
| `MaxDepth` | 16 | The deepest level that gets counters. It's at most 256. |
| `MaxPathBytes` | 512 | The longest branch that gets a counter. |
| `Charge` | 0 | The bytes that each request weighs on top of its own. |
| `KeepBaseline` | off | Whether the finder can list what grew. An interval and its baseline then each get half of `Budget`, rounded down, so that has to be at least four times `MaxDepth`. |

## Charge for each request
A retry storm can overload a gateway with hardly any bytes. Set `Charge` to what a request costs in
headers and work, and go on passing each reply's real size.

```go
finder, err := hotspot.New(hotspot.Options{Charge: 2000})
```

Each request then weighs its bytes plus the charge, so even one of 0 bytes takes counters, which
it otherwise doesn't. Every figure in bytes is in that weight, whether it's from a report, `Bounds`
or a comparison, and so are the bytes that the rest of this page speaks of. An interval's real bytes
are `report.Total - charge*report.Requests`.

## See what grew
The heaviest branches in an overload are often those of a normal day. With `KeepBaseline`, a finder
keeps one ended interval as its *baseline*, and lists the *surges*, which are the branches that grew
since then. Its ordinary reports are those of a finder with half the budget.

```go
// Here a branch is a surge if it grew by 2% of this interval's bytes.
report, comparison, err := finder.EndAndCompare(0.02, 1, hotspot.ReplaceIfQuiet)
if err != nil {
	log.Fatal(err)
}
for _, surge := range comparison.Surges {
	fmt.Printf("%q +%d of %d\n", surge.Path, surge.OwnGrowth.Lower, report.Total)
}
```

The call takes three arguments.
- **The share** sets the report's `Threshold`, as it does for `EndInterval`.
- **The scale** multiplies the baseline, to allow for intervals of unequal lengths. For example,
  `PeekAndCompare(0.02, 0.25)` suits a quarter of the way through an interval, and changes nothing.
- **The choice** says whether the interval becomes the baseline. It's `Replace`, `Keep` or
  `ReplaceIfQuiet`. `EndInterval` always replaces the baseline.

A surge has bounds on its bytes `Now` and in the `Baseline`, and on its `Growth`, which is the first
less the scale times the second. Its `OwnGrowth` leaves out the surges below it, in both intervals. A
branch is listed if the lower bound on that reaches `Threshold`, even if its parent or the total
shrank. Until an interval has become the baseline, `HasBaseline` is false and nothing is listed.

As with spots, a branch that's near the threshold may be left out, and its growth then goes to an
ancestor. The comparison's `Doubt` is `MaxError` plus the scale times the baseline's. A branch is only
sure to be listed if its own growth reaches `Threshold` plus its *growth margin*, which is
`Doubt` × (1 + the number of surges below it) + 1.

An interval is *quiet* if it lists no surge, its total is above 0, and its total is at least half of
the scale times the baseline's. With no baseline yet, the last of those doesn't apply. So with
`ReplaceIfQuiet`, an outage doesn't become the baseline. That rule has limits.
- A slow rise or fall still becomes the baseline step by step, and lists no surge.
- A lasting surge is never quiet, and nor is a lasting drop below half. Nor is normal traffic against
  a flood that became the baseline, whose doubt can hide a surge. In each of those `BaselineAge`
  keeps growing, so watch it, and use `Replace` to accept a new normal.

A comparison that's refused ends and changes nothing. Its error is `ErrChoice`, `ErrShare`, `ErrScale`,
`ErrBaselineOff` or `ErrScaledTotalTooLarge`.

## Vendor it
Build the library first, and then run `go mod vendor`. The copy has the built library, so it needs
neither this project nor Stet, but it's only for the system that the library was built for.

## Speed and memory
`go test -bench Gateway` pushes 20 million requests of a busy gateway's traffic, with the defaults,
in batches of 512. On a shared machine with four cores it measured these, give or take a tenth.

| | Time | Memory that the library holds |
|-|-|-|
| From one goroutine | 1.3 s | 1.5 MB |
| From four at once | 1.3 s | 1.5 MB |

- **Use batches of a few hundred.** A batch of 64 requests or more is queued, and a goroutine of the
  finder's counts it while you fill the next, so that speed takes two cores. On one core the load
  took 1.7 s. `Add` waits if the queue is full, and a report or `Bounds` counts what's queued
  first. A smaller batch is counted by its caller, and a lone request takes about 0.7 µs.
- **Paths of 64 bytes or more are slower.** The longest and deepest took about 0.6 µs each, and a
  flood of unique 500-byte paths held 12 MB. They hardly slow the requests after them, whatever their
  counts: 4 million short ones took 0.5 s after 8,000 paths of 8,192 bytes.
- **Whatever the traffic,** the counters take at most about `Budget` × (`MaxPathBytes` + 220) bytes,
  which is 12 MB with the defaults. That includes any baseline's. A finder keeps its memory from one
  interval to the next.
- **The queue** adds up to 0.45 MB with usual paths, whatever the budget. Hostile ones took it to
  1.8 MB, or 6 MB with a `MaxDepth` of 256. Go also pools about 35 KB for each goroutine that's adding.
- **A report** holds up `Add` while it's made, and needs working memory for the busy branches until
  it returns. It took 30 µs for that load, and 1.3 ms with a share of a millionth.
- **A comparison** does the same. With its report it took 0.2 ms for that load, and 3.5 ms with a
  share of a millionth. At that share, hostile paths took 30 ms, or 0.2 s with a `MaxDepth` of 256.

## What's proved
In short, the total is exact, every true count lies between its bounds, the counters never exceed the
budget, and no parent is blamed solely for a listed child's traffic.

The rules below hold for the Stet library that the Go package calls, for any options and any requests,
even if every path has the same hash. `stet prove` checks them, and `--list-claims` lists its claims.

**Counting.** Go's `Add` hands a batch to the library in *parcels* of up to 512 requests. The proofs
are about parcels, so it's only tested that `Add` counts all of a batch or none of it.
- A parcel that's accepted is counted whole and once, with just the paths and bytes that it was given.
- Each request that's counted bears the charge once, in the total and in every branch that it's under.
  No call changes the charge.
- A parcel is refused just if it has a negative count, if its bytes and charges would overflow the
  total, or if Go packed it with a path missing. Then none of it is counted.
- Each request that's given to the library's finder goes into `Requests` or `Refused`, once. A refusal
  changes `Refused` and nothing else. It's only tested that Go gives it each batch that `Add` refuses.
- `Requests`, the grand total and `Truncated` are exact, and a new interval starts from nothing.
- `Threshold` is the share of the total, rounded up, and at least 1.
- Options are refused just if they're out of range.

**Bounds.** With `KeepBaseline`, the budget here is an interval's half.
- A branch's true total lies between its bounds, whether they come from a report or from `Bounds`.
- For a branch within `MaxDepth` and `MaxPathBytes` they're at most `MaxError` apart. That's at most
  2 × `MaxDepth` × total ÷ `Budget`, which is 0.2% of the total with the defaults.
- Counts are exact, and `MaxError` is 0, as long as the budget has room for the root and for every
  branch within those limits that has had any bytes.

**Memory**
- There are never more counters stored than the budget, in the interval and its baseline together,
  and `Counters` and `BaselineCounters` are how many there are. No counter or stored path is for a
  branch that's too deep or too long.
- Paths of 64 bytes or more take at most `Budget` × (`MaxPathBytes` + 1) bytes in all.

**Spots**
- A spot's `Own` bounds hold its true bytes outside the more specific spots, and those reach the
  threshold. So a parent is never blamed solely for a listed child's traffic, though it can be for a
  child that was left out.
- A spot's `Own` bounds are at most its margin apart.
- A branch that's within `MaxDepth` and `MaxPathBytes` is listed if its own bytes reach `Threshold`
  plus its margin.
- No spot is listed twice, and they're in order of `Own.Lower`, highest first, and then by path.

**The baseline**
- It's all of the requests of one ended interval, and only the end of an interval touches it. Then
  it's replaced just if the choice says so, and otherwise only its age changes, by 1.
- `ReplaceIfQuiet` never makes a baseline of an interval that's empty, or has less than half of the
  scale times the baseline's total. It makes one of any other, unless Go says that a surge was listed.
- Given a valid share and scale, a comparison is refused just if `KeepBaseline` is off, or the scale
  times the baseline's total would overflow an int64. Comparing changes nothing.
- `HasBaseline` is right, `BaselineTotal` is exact, and `Doubt` is `MaxError` plus the scale times the
  baseline's, rounded up.

**Surges**
- A surge's true bytes in each interval, its growth and its own growth lie between their bounds, even
  where the baseline folded it away. Its growth and own growth both reach the threshold. So nothing
  that didn't grow is a surge, and no parent is blamed for a listed child's growth.
- Its `OwnGrowth` bounds are at most its growth margin apart, and its `Growth` bounds at most
  `Doubt` + 1. If `Doubt` is 0, they're the true values rounded down and up.
- A branch that's within `MaxDepth` and `MaxPathBytes` is listed if its own growth reaches `Threshold`
  plus its growth margin, and no branch beyond those limits is.
- No surge is listed twice, and they're in order of `OwnGrowth.Lower`, highest first, and then by path.

**Stopping**
- Each call that counts, reports or compares comes to an end.
- No index, sum or conversion can go wrong. A valid call only panics if a finder would store over a
  billion counters, if an interval counts or refuses 2^63 requests, or if a baseline is kept for
  2^63 intervals.

### Where the proofs stop
- They begin at the exported Stet calls, so nothing in Go is proved. Go cuts a long path off one byte
  past `MaxPathBytes`. It's proved that such a path counts toward the same branches within the limits.
- They cover calls that return, so not running out of memory, which stops the finder.
- They limit counters and stored paths, and not the rest of the memory, or time.
- They assume that Stet's standard library does what it says.
- A call that isn't valid is stopped at run time. That's one with a share, scale or choice that's out
  of range, or with a parcel that's too large or is another finder's. The Go package makes none.

## What's only tested
`stet test --scripts` runs all the tests. Once the library is built, `go test ./...` in hosts/go runs
just Go's. They cover these things, which no proof does.
- Go's part in adding: checking a batch's bytes and charges, packing it into parcels, and queueing them.
- That each batch is counted or refused in one interval when goroutines race. Reporting, comparing and
  starting the next interval are separate proved calls, and only Go's lock keeps batches from coming
  between them.
- The rest of the Go package: its defaults, passing values in and out, checking the choice, checking and
  rounding the share and the scale, and telling the library, at an interval's end, the scale and
  whether a surge was listed.
- That running out of memory gives an error and not a crash. The tests put a limit on the library's
  memory. If the whole machine runs out, the process can still be killed.
- That a charge gives the very answers of a finder without one whose requests are that much larger.
- Memory in bytes, including the parcels' and what a report leaves behind.
- That requests take about as long after long paths as after short ones.
- That the first example on this page runs from a vendored copy.
- That each finder hashes paths with a random key of its own.
- Which reason a refusal gives, and that the upper bound of a branch that's too deep or too long is no
  more than its nearest ancestor's.
- That the library's answers are the very ones of the plain finder in plain/, and so don't depend on
  the hash key or on how requests are batched. The tests include colliding hashes and folds of
  thousands of counters. The plain finder is proved to keep the same rules on bounds, the budget and
  spots, but its exact counts, its baseline and its surges are only tested.

## Where things are
| Place | What's there |
|-|-|
| hotspot.stet | The exported calls, and their claims |
| core/truth.stet | What the claims mean by a true total, a fair spot or surge, and a missed branch |
| core/batch.stet, spelling.stet | Charging requests, cutting them down to size, and hashing their branches |
| core/tree.stet, tree/ | The counters: counting, folding, and choosing the spots |
| core/baseline.stet, growth.stet | The interval that's kept, and choosing the surges |
| core/index.stet, texts.stet, cutoff.stet | The tree's hash table, its long paths, and where a fold cuts |
| core/model.stet, proofs/ | What the tree stands for, and the lemmas. None of it is compiled |
| plain/ | The plain finder. Read this first to see what the answers should be |
| hosts/go/hotspot.go, compare.go | The Go package's interface |
| hosts/go/adding.go, parcel.go, queue.go | How a batch reaches the library, and how goroutines share a finder |
| hosts/go/arguments.go, reporting.go, convert.go | How an answer is asked for, and comes back |
| hosts/go/finder.go, library.go | Opening, stopping and freeing a finder, and linking the library |
| NOTES.md | The rules that must always hold, and some smaller ones |
