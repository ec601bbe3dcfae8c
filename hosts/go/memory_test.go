package hotspot

import (
	"strconv"
	"strings"
	"testing"
)

// promisedBytes returns what README.md says that a finder may hold, apart from its queue, if no path
// is longer than longest.
func promisedBytes(budget, longest int) int {
	return budget * (120 + longest + 100)
}

// wantToHoldAtMost checks the memory of a finder's counters. No call of Add may be running.
func wantToHoldAtMost(t *testing.T, f *Finder, most int) {
	t.Helper()
	f.lock()
	defer f.unlock()
	if held := int(f.state.heap.size); held > most {
		t.Fatalf("the finder holds %d bytes, and was promised to hold at most %d", held, most)
	}
}

// pathOf returns a path of one level and the given size, which ends with a number.
func pathOf(size, number int) string {
	digits := strconv.Itoa(number)
	return "/" + strings.Repeat("x", max(0, size-1-len(digits))) + digits
}

// A few paths of each length are busy enough to outlast the folds.
func TestPathsThatGetLongerDoNotMakeMemoryGrow(t *testing.T) {
	const budget, pathBytes = 16384, 512
	f := newFinder(t, Options{})
	batch := make([]Request, budget)
	for size := 64; size <= pathBytes; size += 32 {
		for i := range batch {
			batch[i] = Request{pathOf(size, i), 1}
			if i%100 == 0 {
				batch[i].Bytes = 1000
			}
		}
		add(t, f, batch...)
	}
	wantToHoldAtMost(t, f, promisedBytes(budget, pathBytes))
}

func TestReportsLeaveNoMemoryBehind(t *testing.T) {
	const budget, pathBytes = 16384, 512
	f := newFinder(t, Options{})
	batch := make([]Request, budget-1)
	for size := 64; size <= pathBytes; size += 32 {
		for i := range batch {
			batch[i] = Request{pathOf(size, i), 1}
		}
		add(t, f, batch...)
		wantEqual(t, len(must(f.EndInterval(0.000001)).Spots), len(batch))
	}
	wantToHoldAtMost(t, f, promisedBytes(budget, pathBytes))
}
