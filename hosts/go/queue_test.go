package hotspot

import (
	"fmt"
	"math"
	"sync/atomic"
	"testing"
)

func TestABatchIsSeenAsSoonAsAddReturns(t *testing.T) {
	f := newFinder(t, Options{})
	together(6, func(worker int) {
		batch := batchOf(100, worker)
		for i := range int64(200) {
			add(t, f, batch...)
			if i%7 == 0 {
				wantEqual(t, must(f.Bounds(fmt.Sprint("/", worker))), Bounds{99 * (i + 1), 99 * (i + 1)})
			}
		}
	})
}

func TestQueuedBytesCountTowardOverflow(t *testing.T) {
	f := newFinder(t, Options{})
	batch := batchOf(100, 0)
	batch[99].Bytes = math.MaxInt64/3 - 99
	var accepted atomic.Int64
	together(8, func(int) {
		if err := f.Add(batch); err == nil {
			accepted.Add(1)
		} else {
			wantError(t, err, ErrTotalTooLarge, "")
		}
	})
	wantEqual(t, accepted.Load(), 3)

	// The first fault is the one that's named, even in a later parcel.
	wantError(t, f.Add(append(batchOf(600, 0), Request{"/a", -1})), ErrTotalTooLarge, "")
	wantEqual(t, must(f.EndInterval(1)).Total, math.MaxInt64/3*3)
	wantError(t, f.Add(append(batchOf(600, 0), Request{"/a", -1})), ErrNegativeBytes, "request 600")
	wantEqual(t, must(f.Peek(1)).Total, 0)
}
