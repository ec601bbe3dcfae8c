# hotspot

Tells a Go gateway whether an overload comes from one file, one folder or a whole tenant. Push it
batches of request paths with byte counts. At the end of each interval it lists the most specific
heavy branches, and lists a parent only for the bytes that those don't explain. It keeps a limited
tree of counters, and gives bounds on every count.

The library is written in Stet, and hosts/go is the Go package that calls it through cgo.

## Build it and run the demo
You need Stet, a C compiler and Go 1.22 or later.

    stet release hotspot.stet --lib c -o hosts/go/lib
    cd hosts/go
    go run ./demo

The demo plays a gateway through three overloads. In hosts/go, `go test ./...` runs the Go tests.

## Use it
In your own module, with this project in ../hotspot:

    go mod edit -require hotspot@v0.0.0 -replace hotspot=../hotspot/hosts/go

```go
package main

import (
	"fmt"
	"log"

	"hotspot"
)

func main() {
	finder, err := hotspot.New(hotspot.Options{Budget: 4096})
	if err != nil {
		log.Fatal(err)
	}
	defer finder.Close()

	// Any number of goroutines may add batches.
	err = finder.Add([]hotspot.Request{
		{Path: "/acme/video/launch.mp4", Bytes: 700},
		{Path: "/acme/img/a.png", Bytes: 120},
		{Path: "/acme/img/b.png", Bytes: 130},
		{Path: "/globex/index.html", Bytes: 50},
	})
	if err != nil {
		log.Print(err)
	}

	// Here a branch is heavy if it has 20% of the bytes.
	report, err := finder.EndInterval(0.2)
	if err != nil {
		log.Fatal(err)
	}
	for _, spot := range report.Spots {
		fmt.Printf("%q %d..%d of %d\n", spot.Path, spot.Own.Lower, spot.Own.Upper, report.Total)
	}
}
```

    "/acme/video/launch.mp4" 700..700 of 1000
    "/acme/img" 250..250 of 1000

- **A branch** is a path cut off before a slash, or at its end. The root is `""`, and it's listed
  when the traffic that's left over is heavy. Paths are compared byte for byte, so pass the one that
  you routed on, without its query. To rank by requests, give each one 1 byte.
- **A spot** has bounds on its `Total`, and on its `Own` bytes, which leave out the spots below it.
- **`Peek`** reports without ending the interval, and **`Bounds`** answers for any branch that you name.
- **`MaxError`** in a report is the doubt about one count. If it isn't well below the report's
  `Threshold`, heavy branches may be left out, so raise the budget.

| Option | Default | What it limits |
|-|-|-|
| `Budget` | 16,384 | The counters. Each takes up to about 120 bytes. One whose path has 64 or more takes that too, and 100 more. |
| `MaxDepth` | 16 | The deepest level that gets counters. |
| `MaxPathBytes` | 512 | The longest branch that gets one. |

A request whose path goes past those last two still counts toward the branches above that point, and
a report's `Truncated` has those requests' bytes.

## Speed and memory
`go test -bench Gateway` pushes 20 million requests of a busy gateway's traffic, with the defaults,
in batches of 512. On a shared machine with four cores it measured these, give or take a tenth:

| | Time | Memory that the library holds |
|-|-|-|
| From one goroutine | 1.3 s | 1.5 MB |
| From four at once | 1.3 s | 1.5 MB |

- **Use batches of a few hundred.** A batch of 64 requests or more is queued, and a goroutine of the
  finder's counts it while you fill the next, so that speed takes two cores. On one core the load
  took 1.7 s. `Add` waits if the queue is full, and a report or `Bounds` counts what's queued
  first. A smaller batch is counted by its caller, and a lone request takes about 0.7 µs.
- **Paths of 64 bytes or more are slower.** The longest and deepest took about 0.6 µs each, and a
  flood of unique 500-byte paths held 13 MB.
- **Memory** includes up to 0.45 MB for the queue with usual paths, whatever the budget. A finder
  keeps most of its memory from one interval to the next. Go also pools about 35 KB for each
  goroutine that's adding.
- **A report** holds up `Add` while it's made, and needs working memory for the heavy branches. It
  took 25 µs for that load, and 2 ms with a share of a millionth.

## What's proved
These hold for the Stet library, for any options and any requests, in each call that returns.
- The grand total is exact, and the threshold is the share of it. A new interval's total is 0.
- A batch is refused just if it has a negative count or would overflow the total, and then nothing
  changes. Otherwise all of its bytes go into the total.
- Options are refused just if they're out of range.

The library's counters are tuned for speed, and **aren't proved**. They're tested to give the very
answers of a plain finder, in plain/, for which these are proved too:
- A branch's true total lies between its bounds, whether they come from a report or from `Bounds`.
- There are never more counters than the budget, and none is for a branch that's too deep or too long.
- A spot's `Own` bounds hold its true bytes outside the more specific spots, and those reach the
  threshold. So a parent is never blamed solely for a listed child's traffic.
- The bounds on a spot's total are at most `MaxError` apart, and that's at most
  2 × `MaxDepth` × total ÷ `Budget`, which is 0.2% of the total with the defaults.
- A branch that's within `MaxDepth` and `MaxPathBytes` is listed if its own bytes reach
  `Threshold` + `MaxError` × (1 + the number of spots).
- All of an accepted batch is counted, and a new interval starts from nothing.
- No index or sum in the plain finder's code goes out of range.

## What's only tested
- That the library's bounds and reports are the plain finder's, even if hashes collide. So for the
  library, each rule in the second list is only tested. Its indexes and sums are checked as it runs,
  and one that's out of range would stop the finder with `ErrStopped`.
- The Go package: passing values in and out, its defaults, its queue and locks, its own check that a
  batch's bytes fit, that each batch lands in one interval when goroutines race, and that running out
  of memory gives an error and not a crash.
- Memory in bytes, as opposed to counters.
- That counts are exact while the branches fit the budget, and that the counters stay a tree.
- The order of the spots, that none is listed twice, how far apart `Own`'s bounds are, and `Truncated`.

## Where things are
| Place | What's there |
|-|-|
| hotspot.stet | The exported calls |
| core/batch.stet, spelling.stet | Cutting requests down to size, and hashing their branches |
| core/tree.stet, tree/ | The counters: counting, folding, and choosing the spots |
| core/index.stet, cutoff.stet | The tree's hash table, and where a fold cuts |
| plain/ | The plain finder and its proofs. Read this first to see what the answers should be |
| hosts/go | The Go package. queue.go has how goroutines share a finder |
| NOTES.md | The open questions |
