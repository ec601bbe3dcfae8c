package hotspot

// Takes a batch to the library. One that fits goes in parcels, which parcel.go fills and queue.go
// passes on. One that doesn't is shown to the library without its paths, to be noted as refused.

/*
#include "lib/hotspot.h"

static uint8_t refusal_kind(hotspot_NothingOrRefusal *added) { return added->failed.kind; }
static int64_t refused_index(hotspot_NothingOrRefusal *added) { return added->failed.negative_bytes; }
*/
import "C"

import (
	"fmt"
	"math"
	"math/bits"
	"unsafe"
)

// Go checks a batch's bytes as the library does, so only a bug can make the two disagree.
var (
	errRefusedLate  = fmt.Errorf("%w: a batch was refused after it was accepted", ErrStopped)
	errAcceptedLate = fmt.Errorf("%w: a batch was accepted after it was refused", ErrStopped)
)

// acceptOrRefuse settles a whole batch in one turn.
func (f *Finder) acceptOrRefuse(batch []Request) error {
	f.adding <- struct{}{}
	defer func() { <-f.adding }()
	if err := f.err(); err != nil {
		return err
	}

	// The first parcel is filled before the batch takes its turn, and most batches need no other.
	p := <-f.spare
	bytes, isValid := totalOf(batch, f.charge)
	var rest []Request
	if isValid {
		rest = f.fill(p, batch)
	}

	f.ordering.Lock()
	defer f.ordering.Unlock()
	if !isValid || bytes > math.MaxInt64-f.total {
		f.spare <- p
		return f.refuse(batch)
	}
	f.total += bytes

	for len(rest) > 0 {
		f.enqueue(p)
		p = <-f.spare
		rest = f.fill(p, rest)
	}
	if len(batch) >= leastQueued {
		f.enqueue(p)
	} else {
		f.counting.Lock()
		f.countQueued()
		f.count(p)
		f.counting.Unlock()
		f.spare <- p
	}
	return f.err()
}

// totalOf adds up a batch's bytes and charges. It returns false if a count is negative, or the sum
// overflows.
func totalOf(batch []Request, charge int64) (int64, bool) {
	overflow, charges := bits.Mul64(uint64(len(batch)), uint64(charge))
	total := int64(charges)

	// Two numbers that aren't negative can only overflow to one that is. So the first fault of either
	// kind sets a sign bit, and signs keeps that bit even if the total wraps back. This way the loop
	// needs no test for each request.
	signs := total
	for i := range batch {
		total += batch[i].Bytes
		signs |= batch[i].Bytes | total
	}
	return total, overflow == 0 && signs >= 0
}

// fill puts the first requests of a batch in a parcel, and returns the rest.
func (f *Finder) fill(p *parcel, batch []Request) []Request {
	rest, err := p.fill(batch, f.maxPathBytes)
	if err != nil {
		f.stop(err)
		return nil
	}
	return rest
}

// count adds a parcel whose bytes fit the total. If that stops the finder, later calls will say so.
// The caller holds f.counting.
func (f *Finder) count(p *parcel) {
	err := f.call(func() C.hotspot_TryStatus {
		return C.hotspot_try_Finder_add_parcel(&f.state.heap, f.handle, &p.state.handle, &f.state.added)
	})
	if err == nil && f.state.added.kind != C.hotspot_NothingOrRefusal_ok {
		f.stop(errRefusedLate)
	}
}

// refuse has the library note a batch whose bytes don't fit, and say why. The caller holds f.ordering.
func (f *Finder) refuse(batch []Request) error {
	requests := make([]C.hotspot_Request, len(batch))
	for i, request := range batch {
		requests[i].bytes = C.int64_t(request.Bytes)
	}
	slice := C.hotspot_RequestSlice{data: unsafe.SliceData(requests), size: C.size_t(len(requests))}

	f.counting.Lock()
	defer f.counting.Unlock()
	f.countQueued()
	err := f.call(func() C.hotspot_TryStatus {
		return C.hotspot_try_Finder_add(&f.state.heap, f.handle, slice, &f.state.added)
	})
	switch {
	case err != nil:
		return err
	case f.state.added.kind == C.hotspot_NothingOrRefusal_ok:
		f.stop(errAcceptedLate)
		return f.err()
	case C.refusal_kind(&f.state.added) == C.hotspot_Refusal_negative_bytes:
		return fmt.Errorf("%w in request %d", ErrNegativeBytes, C.refused_index(&f.state.added))
	default:
		return ErrTotalTooLarge
	}
}
