# hotspot

Tells a Go gateway whether an overload comes from one file, one folder or a whole tenant. Push it
batches of request paths with byte counts. At the end of each interval it lists the most specific
heavy branches, and lists a parent only for the bytes that those don't explain. It keeps a limited
tree of counters, and gives bounds on every count.

The library is written in Stet, and hosts/go is the Go package that calls it through cgo.

## Build it and run the demo
You need Stet, a C compiler and Go 1.22 or later.

    stet release hotspot.stet --lib c -o hosts/go/lib
    cd hosts/go
    go run ./demo

The demo plays a gateway through three overloads. In hosts/go, `go test ./...` runs the Go tests.

## Use it
In your own module, with this project in ../hotspot:

    go mod edit -require hotspot@v0.0.0 -replace hotspot=../hotspot/hosts/go

```go
package main

import (
	"fmt"
	"log"

	"hotspot"
)

func main() {
	finder, err := hotspot.New(hotspot.Options{Budget: 4096})
	if err != nil {
		log.Fatal(err)
	}
	defer finder.Close()

	// Any number of goroutines may add batches.
	err = finder.Add([]hotspot.Request{
		{Path: "/acme/video/launch.mp4", Bytes: 700},
		{Path: "/acme/img/a.png", Bytes: 120},
		{Path: "/acme/img/b.png", Bytes: 130},
		{Path: "/globex/index.html", Bytes: 50},
	})
	if err != nil {
		log.Print(err)
	}

	// Here a branch is heavy if it has 20% of the bytes.
	report, err := finder.EndInterval(0.2)
	if err != nil {
		log.Fatal(err)
	}
	for _, spot := range report.Spots {
		fmt.Printf("%q %d..%d of %d\n", spot.Path, spot.Own.Lower, spot.Own.Upper, report.Total)
	}
}
```

    "/acme/video/launch.mp4" 700..700 of 1000
    "/acme/img" 250..250 of 1000

- **A branch** is a path cut off before a slash, or at its end. The root is `""`, and it's listed
  when the traffic that's left over is heavy. Paths are compared byte for byte, so pass the one that
  you routed on, without its query. To rank by requests, give each one 1 byte.
- **A spot** has bounds on its `Total`, and on its `Own` bytes, which leave out the spots below it.
- **`Peek`** reports without ending the interval, and **`Bounds`** answers for any branch that you name.
- **`MaxError`** in a report is the doubt about one count. If it isn't well below the report's
  `Threshold`, heavy branches may be left out, so raise the budget.

| Option | Default | What it limits |
|-|-|-|
| `Budget` | 16,384 | The counters. Each takes about 100 bytes, and its path. |
| `MaxDepth` | 16 | The deepest level that gets counters. |
| `MaxPathBytes` | 512 | The longest branch that gets one. |

A request whose path goes past those last two still counts toward the branches above that point, and
a report's `Truncated` has those requests' bytes.

With the defaults, on one core, `go test -bench Add` measured about 3 million requests a second and
under 2 MB for a flood of unique paths. The longest and deepest paths took that to 250,000 a second
and under 10 MB. A report holds up `Add` while it's made, and needs working memory for the heavy
branches. It took under a millisecond for that flood, and 30 ms when every counter was listed.

## What's proved
These hold for the Stet library, for any options and any requests.
- A branch's true total lies between its bounds, whether they come from a report or from `Bounds`.
- The grand total is exact.
- There are never more counters than the budget, and none is for a branch that's too deep or too long.
- A spot's `Own` bounds hold its true bytes outside the more specific spots, and those reach the
  threshold. So a parent is never blamed solely for a listed child's traffic.
- The bounds on a spot's total are at most `MaxError` apart, and that's at most
  2 × `MaxDepth` × total ÷ `Budget`, which is 0.2% of the total with the defaults.
- A branch that's within `MaxDepth` and `MaxPathBytes` is listed if its own bytes reach
  `Threshold` + `MaxError` × (1 + the number of spots).
- A batch is refused just if it has a negative count or would overflow the total, and then nothing
  changes. Otherwise all of it counts. A new interval starts from nothing.
- No index or sum in this project's Stet code goes out of range.

## What's only tested
- The Go package: passing values in and out, its defaults, its lock, that each batch lands in one
  interval when goroutines race, and that running out of memory gives an error and not a crash.
- Memory in bytes, as opposed to counters, and that a report on the deepest tree fits the stack.
- That counts are exact while the branches fit the budget, and that the counters stay a tree.
- The order of the spots, that none is listed twice, how far apart `Own`'s bounds are, and `Truncated`.

## Where things are
hotspot.stet has the exported calls. core/paths.stet splits a path into branches. In plain/,
tally.stet counts and folds them, and blame.stet chooses the spots. NOTES.md has the open questions.
