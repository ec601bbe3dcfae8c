package hotspot

import (
	"fmt"
	"math/rand"
	"strconv"
	"strings"
	"testing"
)

// A few paths of each length are busy enough to outlast the folds.
func TestPathsThatGetLongerDoNotMakeMemoryGrow(t *testing.T) {
	const budget, pathBytes = 16384, 512
	f := newFinder(t, Options{})
	batch := make([]Request, budget)
	for size := 64; size <= pathBytes; size += 32 {
		for i := range batch {
			batch[i] = Request{pathOf(size, i), 1}
			if i%100 == 0 {
				batch[i].Bytes = 1000
			}
		}
		add(t, f, batch...)
	}
	wantToHoldAtMost(t, f, promisedBytes(budget, pathBytes))
}

func TestReportsLeaveNoMemoryBehind(t *testing.T) {
	const budget, pathBytes = 16384, 512
	f := newFinder(t, Options{})
	batch := make([]Request, budget-1)
	for size := 64; size <= pathBytes; size += 32 {
		for i := range batch {
			batch[i] = Request{pathOf(size, i), 1}
		}
		add(t, f, batch...)
		wantEqual(t, len(must(f.EndInterval(0.000001)).Spots), len(batch))
	}
	wantToHoldAtMost(t, f, promisedBytes(budget, pathBytes))
}

// Whatever a finder has been through, its options alone limit its memory. Each wave of traffic has
// its own length of path, folders, busy paths and report.
func TestNoTrafficMakesAFinderOutgrowItsOptions(t *testing.T) {
	for seed := range int64(16) {
		t.Run(strconv.FormatInt(seed, 10), func(t *testing.T) {
			random := rand.New(rand.NewSource(seed))
			pick := func(choices ...int) int { return choices[random.Intn(len(choices))] }
			options := Options{Budget: 2000 + random.Intn(3000), MaxPathBytes: pick(64, 200, 512, 2000)}
			f := newFinder(t, options)

			for wave := range 16 {
				size := 1 + random.Intn(options.MaxPathBytes*9/8)
				perFolder, perBusy := pick(0, 0, 2, 50), pick(3, 100, 10_000)
				batch := make([]Request, options.Budget*pick(1, 4, 6)/4)
				for i := range batch {
					batch[i] = Request{pathOf(size, wave<<16+i), 1}
					if perFolder > 0 {
						batch[i].Path = pathOf(size-8, wave<<16+i/perFolder) + pathOf(8, i)
					}
					if i%perBusy == 0 {
						batch[i].Bytes = 1000
					}
				}

				add(t, f, batch...)
				must(f.Bounds(batch[0].Path))
				report := []func(float64) (Report, error){f.Peek, f.Peek, f.EndInterval}[random.Intn(3)]
				must(report(1 / float64(pick(1, 100, 1_000_000))))
				wantToHoldAtMost(t, f, promisedBytes(options.Budget, options.MaxPathBytes))
			}
		})
	}
}

func TestHostilePathsDoNotMakeMemoryGrow(t *testing.T) {
	const budget, pathBytes = 1024, 512
	f := newFinder(t, Options{Budget: budget, MaxPathBytes: pathBytes})

	// The finder stops if it ever holds more than this, even in the middle of a call.
	f.state.heap.limit = 2 * budget * (pathBytes + 100)
	for i := range 100_000 {
		add(t, f, Request{fmt.Sprintf("/%0480d", i) + strings.Repeat("/x", 40), 1})
		if i%10_000 == 0 {
			add(t, f, Request{strings.Repeat("/", 4<<20), 1}, Request{strings.Repeat("x", 4<<20), 1})
		}
		if i%500 == 0 && i < 50_000 {
			f.state.report_heap.limit = f.state.heap.limit - f.state.heap.size
			must(f.EndInterval(0.000001))
		}
	}
}

// Both intervals fill their halves with long paths, which are all surges.
func TestABaselineFitsInTheSameMemory(t *testing.T) {
	const budget, pathBytes = 4096, 512
	f := withBaseline(t, Options{Budget: budget})
	batch := make([]Request, budget/2-1)
	for wave := range 16 {
		for i := range batch {
			batch[i] = Request{pathOf(32*(wave+1), wave<<16+i), 1}
		}
		add(t, f, batch...)
		got := mustCompare(f.EndAndCompare(0.000001, 0.000001, []Choice{Replace, ReplaceIfQuiet, Replace}[wave%3]))
		wantEqual(t, len(got.Surges), len(batch))
		wantEqual(t, got.Counters+got.BaselineCounters <= budget, true)
		wantToHoldAtMost(t, f, promisedBytes(budget, pathBytes))
	}
}

func TestHostilePathsDoNotMakeParcelsGrow(t *testing.T) {
	f := newFinder(t, Options{})
	eachParcel(f, func(p *parcel) { p.state.heap.limit = 400_000 })
	for _, path := range []string{"/", "/x", "/" + strings.Repeat("x", 100), "/" + strings.Repeat("x", 511)} {
		batch := make([]Request, 10_000)
		for i, long := 0, strings.Repeat(path, 10_000); i < len(batch); i++ {
			batch[i] = Request{long, 1}
		}
		add(t, f, batch...)
	}
	wantEqual(t, must(f.Peek(1)).Total, 40_000)
}
