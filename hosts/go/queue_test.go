package hotspot

import (
	"fmt"
	"math"
	"strings"
	"sync/atomic"
	"testing"
)

func TestABatchIsSeenAsSoonAsAddReturns(t *testing.T) {
	f := newFinder(t, Options{})
	together(6, func(worker int) {
		batch := batchOf(100, worker)
		for i := range int64(200) {
			add(t, f, batch...)
			if i%7 == 0 {
				wantEqual(t, must(f.Bounds(fmt.Sprint("/", worker))), Bounds{99 * (i + 1), 99 * (i + 1)})
			}
		}
	})
}

func TestQueuedBytesCountTowardOverflow(t *testing.T) {
	f := newFinder(t, Options{})
	batch := batchOf(100, 0)
	batch[99].Bytes = math.MaxInt64/3 - 99
	var accepted atomic.Int64
	together(8, func(int) {
		if err := f.Add(batch); err == nil {
			accepted.Add(1)
		} else {
			wantError(t, err, ErrTotalTooLarge, "")
		}
	})
	wantEqual(t, accepted.Load(), 3)

	// The first fault is the one that's named, even in a later parcel.
	wantError(t, f.Add(append(batchOf(600, 0), Request{"/a", -1})), ErrTotalTooLarge, "")
	wantEqual(t, must(f.EndInterval(1)).Total, math.MaxInt64/3*3)
	wantError(t, f.Add(append(batchOf(600, 0), Request{"/a", -1})), ErrNegativeBytes, "request 600")
	wantEqual(t, must(f.Peek(1)).Total, 0)
}

func TestClosingWhileBatchesAreAdded(t *testing.T) {
	for range 20 {
		f := newFinder(t, Options{})
		together(10, func(worker int) {
			batch := batchOf(300*worker+1, worker)
			for i := 0; ; i++ {
				if worker < 2 && i == 10 {
					f.Close()
				}
				if err := f.Add(batch); err != nil {
					wantError(t, err, ErrClosed, "")
					return
				}
			}
		})
	}
}

func TestRunningOutOfMemoryInTheQueueStopsTheFinder(t *testing.T) {
	batch := batchOf(512, 0)
	batch[0].Path = strings.Repeat("x", 2<<20)
	for _, isInParcel := range []bool{false, true} {
		f := newFinder(t, Options{MaxPathBytes: 1 << 30})
		if isInParcel {
			eachParcel(f, func(p *parcel) { p.state.heap.limit = 1 << 20 })
		} else {
			f.state.heap.limit = 1 << 20
		}

		// No more batches can be accepted than the queue holds.
		var err error
		for i := 0; i <= parcelCount && err == nil; i++ {
			err = f.Add(batch)
		}
		wantError(t, err, ErrStopped, "Memory")
		_, err = f.Peek(1)
		wantError(t, err, ErrStopped, "Memory")
	}
}

func TestHostilePathsDoNotMakeParcelsGrow(t *testing.T) {
	f := newFinder(t, Options{})
	eachParcel(f, func(p *parcel) { p.state.heap.limit = 400_000 })
	for _, path := range []string{"/", "/x", "/" + strings.Repeat("x", 100), "/" + strings.Repeat("x", 511)} {
		batch := make([]Request, 10_000)
		for i, long := 0, strings.Repeat(path, 10_000); i < len(batch); i++ {
			batch[i] = Request{long, 1}
		}
		add(t, f, batch...)
	}
	wantEqual(t, must(f.Peek(1)).Total, 40_000)
}

// eachParcel visits a finder's parcels. No call of Add may be running.
func eachParcel(f *Finder, visit func(p *parcel)) {
	f.lock()
	defer f.unlock()
	for range parcelCount {
		p := <-f.spare
		visit(p)
		f.spare <- p
	}
}
