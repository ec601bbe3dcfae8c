package hotspot

import (
	"math/rand"
	"strconv"
	"testing"
)

// promisedBytes returns what README.md says that a finder may hold, apart from its queue, if no path
// is longer than longest.
func promisedBytes(budget, longest int) int {
	return budget * (120 + longest + 100)
}

// wantToHoldAtMost checks the memory of a finder's counters. No call of Add may be running.
func wantToHoldAtMost(t *testing.T, f *Finder, most int) {
	t.Helper()
	f.lock()
	defer f.unlock()
	if held := int(f.state.heap.size + f.state.report_heap.size); held > most {
		t.Fatalf("the finder holds %d bytes, and was promised to hold at most %d", held, most)
	}
}

// A few paths of each length are busy enough to outlast the folds.
func TestPathsThatGetLongerDoNotMakeMemoryGrow(t *testing.T) {
	const budget, pathBytes = 16384, 512
	f := newFinder(t, Options{})
	batch := make([]Request, budget)
	for size := 64; size <= pathBytes; size += 32 {
		for i := range batch {
			batch[i] = Request{pathOf(size, i), 1}
			if i%100 == 0 {
				batch[i].Bytes = 1000
			}
		}
		add(t, f, batch...)
	}
	wantToHoldAtMost(t, f, promisedBytes(budget, pathBytes))
}

func TestReportsLeaveNoMemoryBehind(t *testing.T) {
	const budget, pathBytes = 16384, 512
	f := newFinder(t, Options{})
	batch := make([]Request, budget-1)
	for size := 64; size <= pathBytes; size += 32 {
		for i := range batch {
			batch[i] = Request{pathOf(size, i), 1}
		}
		add(t, f, batch...)
		wantEqual(t, len(must(f.EndInterval(0.000001)).Spots), len(batch))
	}
	wantToHoldAtMost(t, f, promisedBytes(budget, pathBytes))
}

// Whatever a finder has been through, its options alone limit its memory. Each wave of traffic has
// its own length of path, folders, busy paths and report.
func TestNoTrafficMakesAFinderOutgrowItsOptions(t *testing.T) {
	for seed := range int64(16) {
		t.Run(strconv.FormatInt(seed, 10), func(t *testing.T) {
			random := rand.New(rand.NewSource(seed))
			pick := func(choices ...int) int { return choices[random.Intn(len(choices))] }
			options := Options{Budget: 2000 + random.Intn(3000), MaxPathBytes: pick(64, 200, 512, 2000)}
			f := newFinder(t, options)

			for wave := range 16 {
				size := 1 + random.Intn(options.MaxPathBytes*9/8)
				perFolder, perBusy := pick(0, 0, 2, 50), pick(3, 100, 10_000)
				batch := make([]Request, options.Budget*pick(1, 4, 6)/4)
				for i := range batch {
					batch[i] = Request{pathOf(size, wave<<16+i), 1}
					if perFolder > 0 {
						batch[i].Path = pathOf(size-8, wave<<16+i/perFolder) + pathOf(8, i)
					}
					if i%perBusy == 0 {
						batch[i].Bytes = 1000
					}
				}

				add(t, f, batch...)
				must(f.Bounds(batch[0].Path))
				report := []func(float64) (Report, error){f.Peek, f.Peek, f.EndInterval}[random.Intn(3)]
				must(report(1 / float64(pick(1, 100, 1_000_000))))
				wantToHoldAtMost(t, f, promisedBytes(options.Budget, options.MaxPathBytes))
			}
		})
	}
}
