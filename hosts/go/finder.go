package hotspot

// What a Finder holds, and how it's opened, stopped and freed.

/*
#include <stdlib.h>
#include "lib/hotspot.h"

// The library keeps pointers to its heap, so this has to be in C's memory. The results are here too,
// because Go can't align a union, and mustn't hold the placeholder pointer of an empty list.
typedef struct {
	hotspot_Heap heap;
	hotspot_FinderOrInvalidOption made;
	hotspot_NothingOrRefusal added;

	// A heap keeps the memory that's been freed in it. So each report gets a new one, which goes with it.
	hotspot_Heap report_heap;
	hotspot_Report report;
	hotspot_ComparisonOrNoneOrComparisonRefusal compared;
} state;

static void free_report(state *s) {
	hotspot_free_heap(&s->report_heap);
	s->report_heap = (hotspot_Heap){0};
}

static hotspot_Finder *finder_of(state *s) { return &s->made.ok; }
static hotspot_InvalidOption invalid_option(state *s) { return s->made.failed; }
*/
import "C"

import (
	"fmt"
	"sync"
	"sync/atomic"
	"unsafe"
)

// A Finder counts the traffic of the current interval. Any number of goroutines may use it at once.
type Finder struct {
	maxPathBytes int
	charge       int64
	failure      atomic.Pointer[error] // what every call returns, once it has stopped or is closed
	closing      sync.Once

	// queue.go explains these.
	adding        chan struct{} // has a token for each call of Add that's running
	spare, queued chan *parcel
	hasCounter    atomic.Bool

	// This puts the batches and the other calls in one order. It's taken before counting.
	ordering sync.Mutex
	total    int64 // the bytes and charges that this interval has accepted, including those that are queued

	counting sync.Mutex
	state    *C.state
	handle   *C.hotspot_Finder
}

// openFinder makes the library's finder and its parcels. The options have their defaults already.
func openFinder(options Options) (*Finder, error) {
	settings := C.hotspot_Options{
		budget:         C.int64_t(options.Budget),
		max_depth:      C.int64_t(options.MaxDepth),
		max_path_bytes: C.int64_t(options.MaxPathBytes),
		keeps_baseline: C.bool(options.KeepBaseline),
		charge:         C.int64_t(options.Charge),
	}
	state := (*C.state)(C.malloc(C.sizeof_state))
	*state = C.state{}
	f := &Finder{
		maxPathBytes: options.MaxPathBytes,
		charge:       options.Charge,
		adding:       make(chan struct{}, mostAdding),
		spare:        make(chan *parcel, parcelCount),
		queued:       make(chan *parcel, parcelCount),
		state:        state,
		handle:       C.finder_of(state),
	}
	err := f.call(func() C.hotspot_TryStatus {
		return C.hotspot_try_Finder_new(&state.heap, &settings, &state.made)
	})
	if err == nil && state.made.kind != C.hotspot_FinderOrInvalidOption_ok {
		err = fmt.Errorf("%w: %s", ErrOptions, optionRules[C.invalid_option(state)])
	}
	for err == nil && len(f.spare) < parcelCount {
		var p *parcel
		p, err = newParcel(f.handle)
		f.spare <- p
	}
	if err != nil {
		f.Close()
		return nil, err
	}
	return f, nil
}

var optionRules = [...]string{
	C.hotspot_InvalidOption_budget:         "Budget must be at least twice MaxDepth, or four times with KeepBaseline",
	C.hotspot_InvalidOption_max_depth:      fmt.Sprint("MaxDepth must be from 1 to ", C.hotspot_deepest_level),
	C.hotspot_InvalidOption_max_path_bytes: "MaxPathBytes can't be negative",
	C.hotspot_InvalidOption_charge:         "Charge can't be negative",
}

// free waits for the calls that are running, turns later ones away, and frees the library's memory.
func (f *Finder) free() {
	for range mostAdding {
		f.adding <- struct{}{}
	}
	f.failure.Store(&ErrClosed)
	for range mostAdding {
		<-f.adding
	}

	// No call of Add has a parcel now, so after this they're all spare.
	f.lock()
	defer f.unlock()
	for len(f.spare) > 0 {
		(<-f.spare).close()
	}
	f.freeReport()
	C.hotspot_free_heap(&f.state.heap)
	C.free(unsafe.Pointer(f.state))
	f.state, f.handle = nil, nil
}

// freeReport frees the library's last report or comparison.
func (f *Finder) freeReport() { C.free_report(f.state) }

// call makes one call into the library, if the Finder is still usable. The caller holds f.counting.
func (f *Finder) call(try func() C.hotspot_TryStatus) error {
	if err := f.err(); err != nil {
		return err
	}
	err := attempt(try)
	if err != nil {
		f.stop(err)
	}
	return err
}

// stop has every later call return err, unless the Finder has stopped already.
func (f *Finder) stop(err error) {
	f.failure.CompareAndSwap(nil, &err)
}

// err returns why the Finder can't be used any more, or nil if it can.
func (f *Finder) err() error {
	if err := f.failure.Load(); err != nil {
		return *err
	}
	return nil
}
