package hotspot

import (
	"fmt"
	"math/rand"
	"runtime"
	"strconv"
	"strings"
	"syscall"
	"testing"
	"time"
)

// cpuTime returns the processor time that the process has had, which a busy machine hardly changes.
func cpuTime() time.Duration {
	var usage syscall.Rusage
	if err := syscall.Getrusage(syscall.RUSAGE_SELF, &usage); err != nil {
		panic(err)
	}
	return time.Duration(usage.Utime.Nano() + usage.Stime.Nano())
}

// numbered returns requests of 100 bytes for /0, /1 and so on, each followed by tail.
func numbered(count int, tail string) []Request {
	requests := make([]Request, count)
	for i := range requests {
		requests[i] = Request{"/" + strconv.Itoa(i) + tail, 100}
	}
	return requests
}

// ofSize returns a request with each count, for different paths of one level and the given size.
func ofSize(size int, counts []int64) []Request {
	requests := make([]Request, len(counts))
	for i, count := range counts {
		requests[i] = Request{pathOf(size, i), count}
	}
	return requests
}

// timeAfter returns the time that a new finder takes to count some later requests, and its report.
func timeAfter(t *testing.T, options Options, earlier, later []Request) (time.Duration, Report) {
	f := must(New(options))
	defer f.Close()
	addAll(t, f, earlier, 500, 1)
	must(f.Peek(1))
	runtime.GC()

	start := cpuTime()
	addAll(t, f, later, 500, 1)
	report := must(f.Peek(1))
	took := cpuTime() - start
	wantToHoldAtMost(t, f, promisedBytes(16384, options.MaxPathBytes))
	return took, report
}

// wantNoStall checks that some later requests take at most twice as long after the hostile ones as
// after the mild ones, and returns the report of the hostile run. Times are noisy, so the two
// get a few tries.
func wantNoStall(t *testing.T, options Options, mild, hostile, later []Request) (report Report) {
	var usual, took time.Duration
	for range 3 {
		usual, _ = timeAfter(t, options, mild, later)
		if took, report = timeAfter(t, options, hostile, later); took <= 2*usual {
			t.Logf("%v against %v", took, usual)
			return report
		}
	}
	t.Errorf("the later requests took %v, against %v", took, usual)
	return report
}

func TestLongPathsWithRisingCountsDoNotSlowShortOnes(t *testing.T) {
	rising, falling := make([]int64, 8000), make([]int64, 8000)
	for i := range int64(8000) {
		rising[i], falling[i] = 100*(i+1), 100*(8000-i)
	}
	short := numbered(4_000_000, strings.Repeat("/x", 15))
	report := wantNoStall(t, Options{MaxPathBytes: 8192}, ofSize(8192, falling), ofSize(8192, rising), short)
	wantEqual(t, report.Total, 3_600_400_000)
}

// The mild run has the same counters as the hostile one, for paths of 8 bytes. The later paths are
// short, or just long enough to be stored as the earlier ones are, or so deep that folds come often.
func TestEarlierPathsDoNotSlowLaterOnesWhateverTheirCounts(t *testing.T) {
	random := rand.New(rand.NewSource(1))
	for _, later := range []struct {
		name     string
		maxDepth int
		requests []Request
	}{
		{"short", 16, numbered(300_000, strings.Repeat("/x", 15))},
		{"stored", 16, numbered(300_000, strings.Repeat("/xyz", 15))},
		{"deep", 256, numbered(20_000, strings.Repeat("/", 255))},
	} {
		for _, order := range []string{"rising", "falling", "sawtooth", "drawn"} {
			size, tooth := 2048+random.Intn(6145), 2+random.Intn(1000)
			counts := make([]int64, 4000+random.Intn(4000))
			for i := range counts {
				rank := map[string]int{"rising": i, "falling": len(counts) - i, "sawtooth": i % tooth, "drawn": random.Intn(len(counts))}
				counts[i] = 100 * int64(1+rank[order])
			}

			t.Run(fmt.Sprintf("%s after %d %s of %d bytes", later.name, len(counts), order, size), func(t *testing.T) {
				options := Options{MaxDepth: later.maxDepth, MaxPathBytes: size}
				wantNoStall(t, options, ofSize(8, counts), ofSize(size, counts), later.requests)
			})
		}
	}
}
