package hotspot

// Tests in which a finder is closed, runs out of memory or meets a bug.

import (
	"math"
	"strings"
	"testing"
)

func TestAClosedFinderRefusesCalls(t *testing.T) {
	f := newFinder(t, Options{})
	f.Close()
	wantError(t, f.Add([]Request{{"/a", 1}}), ErrClosed, "")
	_, err := f.Bounds("/a")
	wantError(t, err, ErrClosed, "")
	_, err = f.EndInterval(1)
	wantError(t, err, ErrClosed, "")
}

func TestClosingWhileBatchesAreAdded(t *testing.T) {
	for range 20 {
		f := newFinder(t, Options{})
		together(10, func(worker int) {
			batch := batchOf(300*worker+1, worker)
			for i := 0; ; i++ {
				if worker < 2 && i == 10 {
					f.Close()
				}
				if err := f.Add(batch); err != nil {
					wantError(t, err, ErrClosed, "")
					return
				}
			}
		})
	}
}

func TestRunningOutOfMemoryLeavesTheGatewayUp(t *testing.T) {
	f := newFinder(t, Options{MaxPathBytes: 1 << 30})
	f.state.heap.limit = 1 << 20
	wantError(t, f.Add([]Request{{strings.Repeat("x", 2<<20), 1}}), ErrStopped, "Memory")
	_, err := f.Peek(1)
	wantError(t, err, ErrStopped, "Memory")

	add(t, newFinder(t, Options{}), Request{"/a", 1})
}

func TestRunningOutOfMemoryInAReportStopsTheFinder(t *testing.T) {
	f := newFinder(t, Options{MaxPathBytes: 1 << 30})
	add(t, f, Request{strings.Repeat("x", 2<<20), 1})
	f.state.report_heap.limit = 1 << 20
	_, err := f.EndInterval(1)
	wantError(t, err, ErrStopped, "Memory")
	wantError(t, f.Add([]Request{{"/a", 1}}), ErrStopped, "Memory")
}

func TestRunningOutOfMemoryInAComparisonStopsTheFinder(t *testing.T) {
	f := withBaseline(t, Options{MaxPathBytes: 1 << 30})
	add(t, f, Request{strings.Repeat("x", 2<<20), 1})
	f.state.report_heap.limit = 1 << 20
	wantError(t, errorOf(f.EndAndCompare(1, 1, Keep)), ErrStopped, "Memory")
	wantError(t, f.Add([]Request{{"/a", 1}}), ErrStopped, "Memory")
}

func TestRunningOutOfMemoryInTheQueueStopsTheFinder(t *testing.T) {
	batch := batchOf(512, 0)
	batch[0].Path = strings.Repeat("x", 2<<20)
	for _, isInParcel := range []bool{false, true} {
		f := newFinder(t, Options{MaxPathBytes: 1 << 30})
		if isInParcel {
			eachParcel(f, func(p *parcel) { p.state.heap.limit = 1 << 20 })
		} else {
			f.state.heap.limit = 1 << 20
		}

		// No more batches can be accepted than the queue holds.
		var err error
		for i := 0; i <= parcelCount && err == nil; i++ {
			err = f.Add(batch)
		}
		wantError(t, err, ErrStopped, "Memory")
		_, err = f.Peek(1)
		wantError(t, err, ErrStopped, "Memory")
	}
}

// Only a bug could put Go's total out of step with the library's, so this plants one.
func TestAWrongRefusalIsNotBlamedOnTheBatch(t *testing.T) {
	f := newFinder(t, Options{})
	f.total = math.MaxInt64
	wantError(t, f.Add([]Request{{"/a", 1}}), ErrStopped, "accepted after")
	_, err := f.Peek(1)
	wantError(t, err, ErrStopped, "accepted after")
}
