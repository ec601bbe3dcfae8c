package hotspot

import (
	"fmt"
	"math"
	"runtime"
	"strings"
	"sync/atomic"
	"testing"
)

// The sizes are of batches that are counted at once, that are queued, and that need more parcels
// than there are.
func TestQueuedBatchesLandWholeInOneInterval(t *testing.T) {
	const workers, batches = 12, 60
	for _, cores := range []int{1, 4} {
		before := runtime.GOMAXPROCS(cores)
		f := newFinder(t, Options{Budget: 1024, MaxDepth: 2})
		var total atomic.Int64
		endInterval := func() {
			report := must(f.EndInterval(0.5))
			total.Add(report.Total)
			if report.Total%1_000_000 != 0 || report.Total > 0 && report.Spots[0].Path != "/hot" {
				t.Errorf("a batch was split: %+v", report)
			}
		}

		together(workers, func(worker int) {
			batch := batchOf([]int{2, 100, 512, 513, 5000}[worker%5], worker)
			for i := range batches {
				add(t, f, batch...)
				if (worker+i)%20 == 0 {
					endInterval()
				}
			}
		})
		endInterval()
		wantEqual(t, total.Load(), workers*batches*1_000_000)
		runtime.GOMAXPROCS(before)
	}
}

func TestABatchIsSeenAsSoonAsAddReturns(t *testing.T) {
	f := newFinder(t, Options{})
	together(6, func(worker int) {
		batch := batchOf(100, worker)
		for i := range int64(200) {
			add(t, f, batch...)
			if i%7 == 0 {
				wantEqual(t, must(f.Bounds(fmt.Sprint("/", worker))), Bounds{99 * (i + 1), 99 * (i + 1)})
			}
		}
	})
}

func TestQueuedBytesCountTowardOverflow(t *testing.T) {
	f := newFinder(t, Options{})
	batch := batchOf(100, 0)
	batch[99].Bytes = math.MaxInt64/3 - 99
	var accepted atomic.Int64
	together(8, func(int) {
		if err := f.Add(batch); err == nil {
			accepted.Add(1)
		} else {
			wantError(t, err, ErrTotalTooLarge, "")
		}
	})
	wantEqual(t, accepted.Load(), 3)

	// The first fault is the one that's named, even in a later parcel.
	wantError(t, f.Add(append(batchOf(600, 0), Request{"/a", -1})), ErrTotalTooLarge, "")
	wantEqual(t, must(f.EndInterval(1)).Total, math.MaxInt64/3*3)
	wantError(t, f.Add(append(batchOf(600, 0), Request{"/a", -1})), ErrNegativeBytes, "request 600")
	wantEqual(t, must(f.Peek(1)).Total, 0)
}

func TestClosingWhileBatchesAreAdded(t *testing.T) {
	for range 20 {
		f := newFinder(t, Options{})
		together(10, func(worker int) {
			batch := batchOf(300*worker+1, worker)
			for i := 0; ; i++ {
				if worker < 2 && i == 10 {
					f.Close()
				}
				if err := f.Add(batch); err != nil {
					wantError(t, err, ErrClosed, "")
					return
				}
			}
		})
	}
}

func TestRunningOutOfMemoryInTheQueueStopsTheFinder(t *testing.T) {
	batch := batchOf(512, 0)
	batch[0].Path = strings.Repeat("x", 2<<20)
	for _, isInParcel := range []bool{false, true} {
		f := newFinder(t, Options{MaxPathBytes: 1 << 30})
		if isInParcel {
			eachParcel(f, func(p *parcel) { p.state.heap.limit = 1 << 20 })
		} else {
			f.state.heap.limit = 1 << 20
		}

		// No more batches can be accepted than the queue holds.
		var err error
		for i := 0; i <= parcelCount && err == nil; i++ {
			err = f.Add(batch)
		}
		wantError(t, err, ErrStopped, "Memory")
		_, err = f.Peek(1)
		wantError(t, err, ErrStopped, "Memory")
	}
}

func TestHostilePathsDoNotMakeParcelsGrow(t *testing.T) {
	f := newFinder(t, Options{})
	eachParcel(f, func(p *parcel) { p.state.heap.limit = 400_000 })
	for _, path := range []string{"/", "/x", "/" + strings.Repeat("x", 100), "/" + strings.Repeat("x", 511)} {
		batch := make([]Request, 10_000)
		for i, long := 0, strings.Repeat(path, 10_000); i < len(batch); i++ {
			batch[i] = Request{long, 1}
		}
		add(t, f, batch...)
	}
	wantEqual(t, must(f.Peek(1)).Total, 40_000)
}

// eachParcel visits a finder's parcels. No call of Add may be running.
func eachParcel(f *Finder, visit func(p *parcel)) {
	f.lock()
	defer f.unlock()
	for range parcelCount {
		p := <-f.spare
		visit(p)
		f.spare <- p
	}
}
