# hotspot

Tells a Go gateway whether an overload comes from one file, one folder or a whole tenant. Push it
batches of request paths with byte counts. At the end of each interval it lists the most specific
heavy branches, and lists a parent only for the bytes that those don't explain. It keeps a limited
tree of counters, and gives bounds on every count. It can also list what grew since a normal interval.

The library is written in Stet, and hosts/go is the Go package that calls it through cgo.

## Build it and run the demo
You need Stet, a C compiler and Go 1.22 or later.

    stet release hotspot.stet --lib c -o hosts/go/lib
    cd hosts/go
    go run ./demo

The demo plays a gateway through three overloads, one that lasts several intervals, and a retry storm
that's only found with a charge. In hosts/go, `go test ./...` runs the Go tests.

## Use it
In your own module, with this project in ../hotspot:

    go mod edit -require hotspot@v0.0.0 -replace hotspot=../hotspot/hosts/go

```go
package main

import (
	"fmt"
	"log"

	"hotspot"
)

func main() {
	finder, err := hotspot.New(hotspot.Options{Budget: 4096})
	if err != nil {
		log.Fatal(err)
	}
	defer finder.Close()

	// Any number of goroutines may add batches.
	err = finder.Add([]hotspot.Request{
		{Path: "/acme/video/launch.mp4", Bytes: 700},
		{Path: "/acme/img/a.png", Bytes: 120},
		{Path: "/acme/img/b.png", Bytes: 130},
		{Path: "/globex/index.html", Bytes: 50},
	})
	if err != nil {
		log.Print(err)
	}

	// Here a branch is heavy if it has 20% of the bytes.
	report, err := finder.EndInterval(0.2)
	if err != nil {
		log.Fatal(err)
	}
	for _, spot := range report.Spots {
		fmt.Printf("%q %d..%d of %d\n", spot.Path, spot.Own.Lower, spot.Own.Upper, report.Total)
	}
}
```

    "/acme/video/launch.mp4" 700..700 of 1000
    "/acme/img" 250..250 of 1000

To vendor it, build the library first and then run `go mod vendor`. The copy has the built library, so
it needs neither this project nor Stet, but it's only for the system that the library was built for.

- **A branch** is a path cut off before a slash, or at its end. The root is `""`, and it's listed
  when the traffic that's left over is heavy. Paths are compared byte for byte, so pass the one that
  you routed on, without its query. To rank by requests, give each one 1 byte.
- **`Bytes`** should be the bytes that were really sent, and not a declared length. A `ContentLength`
  is -1 for a streamed reply, and a backend can declare one so large that no other batch fits.
- **A spot** has bounds on its `Total`, and on its `Own` bytes, which leave out the spots below it.
- **`Requests`** in a report is the exact number in the interval, including those of 0 bytes.
- **`Refused`** is the exact number of requests in the interval's refused batches. `Add` refuses a
  whole batch if it has a negative count, or would take the total past 2^63 - 1. Those requests are in
  no other figure, so unless this is 0, the report leaves out some traffic.
- **`Peek`** reports without ending the interval, and **`Bounds`** answers for any branch that you name.
- **`MaxError`** in a report is the doubt about one count. A branch is only sure to be listed if its
  own bytes pass `Threshold` by `MaxError`, and by that much again for each spot below it. So a
  parent of many spots may be left out even when `MaxError` is small. A larger budget lowers it.

| Option | Default | What it sets |
|-|-|-|
| `Budget` | 16,384 | The most counters. Each takes up to about 130 bytes, and one whose path has 64 or more needs room for that too. |
| `MaxDepth` | 16 | The deepest level that gets counters. |
| `MaxPathBytes` | 512 | The longest branch that gets one. |
| `KeepBaseline` | off | With it, an interval and its baseline each get half of `Budget`, rounded down. |
| `Charge` | 0 | The bytes that each request weighs on top of its own. |

A request whose path goes past `MaxDepth` or `MaxPathBytes` still counts toward the branches above
that point, and a report's `Truncated` has those requests' bytes.

## Charge for each request
A retry storm can overload a gateway with hardly any bytes. Set `Charge` to what a request costs in
headers and work, and go on passing each reply's real size.

```go
finder, err := hotspot.New(hotspot.Options{Charge: 2000})
```

Each request then weighs its bytes plus the charge, so even one of 0 bytes takes counters. Every
figure in bytes is in that weight, whether it's from a report, `Bounds` or a comparison, and so are
the bytes that the rest of this page speaks of. An interval's real bytes are
`report.Total - charge*report.Requests`.

## See what grew
The heaviest branches in an overload are often those of a normal day. With `KeepBaseline`, a finder
keeps one ended interval as its *baseline*, and lists the *surges* since then. Its ordinary reports
are those of a finder with half the budget.

```go
// Here a branch is a surge if it grew by 2% of this interval's bytes.
report, comparison, err := finder.EndAndCompare(0.02, 1, hotspot.ReplaceIfQuiet)
if err != nil {
	log.Fatal(err)
}
for _, surge := range comparison.Surges {
	fmt.Printf("%q +%d of %d\n", surge.Path, surge.OwnGrowth.Lower, report.Total)
}
```

- **A surge** has bounds on its bytes `Now` and in the `Baseline`, and on its `Growth`, which is the
  first less the scale times the second. Its `OwnGrowth` leaves out the surges below it, in both
  intervals. A branch is listed if the lower bound on that reaches the report's `Threshold`, even if
  its parent or the total shrank.
- **The scale** allows for unequal lengths. `PeekAndCompare(0.02, 0.25)` suits a quarter of the way
  through an interval, and changes nothing.
- **The choice** says whether the interval becomes the baseline: `Replace`, `Keep`, or
  `ReplaceIfQuiet`. `EndInterval` always replaces it.
- **An interval is quiet** if it lists no surge, its total is above 0, and its total is at least half
  of the scale times the baseline's. With no baseline yet, the last of those doesn't apply. So an
  outage doesn't become the baseline. The rule has limits:
  - A slow rise or fall still becomes the baseline step by step, and lists no surge.
  - A lasting surge is never quiet, and nor is a lasting drop below half. Nor is normal traffic against
    a flood that became the baseline, whose doubt can hide a surge. In each of those `BaselineAge`
    keeps growing, so watch it, and use `Replace` to accept a new normal.
- **`HasBaseline`** is false until an interval has become one, and then nothing is listed.
- **`Doubt`** is `MaxError` plus the scale times the baseline's. A branch's *margin* is `Doubt`, as
  much again for each surge below it, and one byte. It's only sure to be listed if its own growth
  passes `Threshold` by that margin.
- **A refusal** ends and changes nothing. It's `ErrBaselineOff`, `ErrShare`, `ErrScale`, `ErrChoice` or
  `ErrScaledTotalTooLarge`.

## Speed and memory
`go test -bench Gateway` pushes 20 million requests of a busy gateway's traffic, with the defaults,
in batches of 512. On a shared machine with four cores it measured these, give or take a tenth:

| | Time | Memory that the library holds |
|-|-|-|
| From one goroutine | 1.3 s | 1.5 MB |
| From four at once | 1.3 s | 1.5 MB |

- **Use batches of a few hundred.** A batch of 64 requests or more is queued, and a goroutine of the
  finder's counts it while you fill the next, so that speed takes two cores. On one core the load
  took 1.7 s. `Add` waits if the queue is full, and a report or `Bounds` counts what's queued
  first. A smaller batch is counted by its caller, and a lone request takes about 0.7 µs.
- **Paths of 64 bytes or more are slower.** The longest and deepest took about 0.6 µs each, and a
  flood of unique 500-byte paths held 12 MB. They hardly slow the requests after them, whatever their
  counts: 4 million short ones took 0.5 s after 8,000 paths of 8,192 bytes.
- **Whatever the traffic,** the counters take at most about `Budget` × (`MaxPathBytes` + 220) bytes,
  which is 12 MB with the defaults. That includes any baseline's. A finder keeps its memory from one
  interval to the next.
- **The queue** adds up to 0.45 MB with usual paths, whatever the budget. Hostile ones took it to
  1.8 MB, or 6 MB with a `MaxDepth` of 256. Go also pools about 35 KB for each goroutine that's adding.
- **A report** holds up `Add` while it's made, and needs working memory for the heavy branches until
  it returns. It took 30 µs for that load, and 1.3 ms with a share of a millionth.
- **A comparison** does the same. With its report it took 0.2 ms for that load, and 3.5 ms with a
  share of a millionth. At that share, hostile paths took 30 ms, or 0.2 s with a `MaxDepth` of 256.

## What's proved
These hold for the Stet library that the Go package calls, for any options and any requests, even if
every path has the same hash. `stet prove --list-claims` lists the claims.

**Counting.** Go's `Add` hands a batch to the library in *parcels* of up to 512 requests. The proofs
are about parcels, so it's only tested that `Add` counts all of a batch or none of it.
- A parcel that's accepted is counted whole and once, with just the paths and bytes that it was given.
- Each request that's counted bears the charge once, in the total and in every branch that it's under.
  No call changes the charge.
- A parcel is refused just if it has a negative count, if its bytes and charges would overflow the
  total, or if Go packed it with a path missing. Then none of it is counted.
- Each request that's given to the library's finder goes into `Requests` or `Refused`, once. A refusal
  changes `Refused` and nothing else. It's only tested that Go gives it each batch that `Add` refuses.
- `Requests`, the grand total and `Truncated` are exact, and a new interval starts from nothing.
- `Threshold` is the share of the total, rounded up, and at least 1.
- Options are refused just if they're out of range.

**Bounds.** With `KeepBaseline`, the budget here is an interval's half.
- A branch's true total lies between its bounds, whether they come from a report or from `Bounds`.
- For a branch within `MaxDepth` and `MaxPathBytes` they're at most `MaxError` apart. That's at most
  2 × `MaxDepth` × total ÷ `Budget`, which is 0.2% of the total with the defaults.
- Counts are exact, and `MaxError` is 0, as long as the budget has room for the root and for every
  branch within those limits that has had any bytes.

**Memory**
- There are never more counters stored than the budget, in the interval and its baseline together,
  and `Counters` and `BaselineCounters` are how many there are. No counter or stored path is for a
  branch that's too deep or too long.
- Paths of 64 bytes or more take at most `Budget` × (`MaxPathBytes` + 1) bytes in all.

**Spots.** Here a branch's *margin* is `MaxError` × (1 + the number of spots below it).
- A spot's `Own` bounds hold its true bytes outside the more specific spots, and those reach the
  threshold. So a parent is never blamed solely for a listed child's traffic. But a child that's only
  just heavy may not be listed, and then its parent can be blamed in its place.
- A spot's `Own` bounds are at most its margin apart.
- A branch that's within `MaxDepth` and `MaxPathBytes` is listed if its own bytes reach `Threshold`
  plus its margin.
- No spot is listed twice, and they're in order of `Own.Lower`, highest first, and then by path.

**The baseline**
- It's all of the requests of one ended interval, and only the end of an interval touches it. Then
  it's replaced just if the choice says so, and otherwise only its age changes, by 1.
- `ReplaceIfQuiet` never makes a baseline of an interval that's empty, or has less than half of the
  scale times the baseline's total. It makes one of any other, unless Go says that a surge was listed.
- Given a valid share and scale, a comparison is refused just if `KeepBaseline` is off, or the scale
  times the baseline's total would overflow an int64. Comparing changes nothing.
- `HasBaseline` is right, `BaselineTotal` is exact, and `Doubt` is `MaxError` plus the scale times the
  baseline's, rounded up.

**Surges.** Here a branch's *margin* is `Doubt` × (1 + the number of surges below it) + 1.
- A surge's true bytes in each interval, its growth and its own growth lie between their bounds, even
  where the baseline folded it away. Its growth and own growth both reach the threshold. So nothing
  that didn't grow is a surge, and no parent is blamed for a listed child's growth.
- Its `OwnGrowth` bounds are at most its margin apart, and its `Growth` bounds at most `Doubt` + 1. If
  `Doubt` is 0, they're the true values rounded down and up.
- A branch that's within `MaxDepth` and `MaxPathBytes` is listed if its own growth reaches `Threshold`
  plus its margin, and no branch beyond those limits is.
- No surge is listed twice, and they're in order of `OwnGrowth.Lower`, highest first, and then by path.

**Stopping**
- Each call that counts, reports or compares comes to an end.
- No index, sum or conversion can go wrong. A valid call only panics if a finder would store over a
  billion counters, if an interval counts or refuses 2^63 requests, or if a baseline is kept for
  2^63 intervals.

### Where the proofs stop
- They begin at the exported Stet calls, so nothing in Go is proved. Go cuts a long path off one byte
  past `MaxPathBytes`. It's proved that such a path counts toward the same branches within the limits.
- They cover calls that return, so not running out of memory, which stops the finder.
- They limit counters and stored paths, and not the rest of the memory, or time.
- They assume that Stet's standard library does what it says.
- A call that isn't valid is stopped at run time. That's one with a share, scale or choice that's out
  of range, or with a parcel that's too large or is another finder's. The Go package makes none.

## What's only tested
- Go's part in adding: checking a batch's bytes and charges, packing it into parcels, and queueing them.
- That each batch is counted or refused in one interval when goroutines race. Reporting, comparing and
  starting the next interval are separate proved calls, and only Go's lock keeps batches from coming
  between them.
- The rest of the Go package: its defaults, passing values in and out, checking the choice, checking and
  rounding the share and the scale, and telling the library, at an interval's end, the scale and
  whether a surge was listed.
- That running out of memory gives an error and not a crash. The tests put a limit on the library's
  memory. If the whole machine runs out, the process can still be killed.
- That a charge gives the very answers of a finder without one whose requests are that much larger.
- Memory in bytes, including the parcels' and what a report leaves behind.
- That requests take about as long after long paths as after short ones.
- That the first example on this page runs from a vendored copy.
- That each finder hashes paths with a random key of its own.
- Which reason a refusal gives, and that the upper bound of a branch that's too deep or too long is no
  more than its nearest ancestor's.
- That the library's answers are the very ones of the plain finder in plain/, and so don't depend on
  the hash key or on how requests are batched. The tests include colliding hashes and folds of
  thousands of counters. The plain finder is proved to keep the same rules on bounds, the budget and
  spots, but its exact counts, its baseline and its surges are only tested.

## Where things are
| Place | What's there |
|-|-|
| hotspot.stet | The exported calls, and their claims |
| core/truth.stet | What the claims mean by a true total, a fair spot or surge, and a missed branch |
| core/batch.stet, spelling.stet | Charging requests, cutting them down to size, and hashing their branches |
| core/tree.stet, tree/ | The counters: counting, folding, and choosing the spots |
| core/baseline.stet, growth.stet | The interval that's kept, and choosing the surges |
| core/index.stet, texts.stet, cutoff.stet | The tree's hash table, its long paths, and where a fold cuts |
| core/model.stet, proofs/ | What the tree stands for, and the lemmas. None of it is compiled |
| plain/ | The plain finder. Read this first to see what the answers should be |
| hosts/go | The Go package. queue.go has how goroutines share a finder |
| NOTES.md | The rules that must always hold, and some smaller ones |
| REVIEWS.md | What reviews tried and found |
