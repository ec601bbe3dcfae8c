// Package hotspot finds the busiest branches of a path hierarchy in a flood of requests, in fixed
// memory and with bounds on every count.
//
// A branch is a path that's cut off just before a slash, or at its end. So "/acme/img/a.png" is
// under "/acme", "/acme/img" and itself. Every path is also under the root, which is "".
package hotspot

/*
#cgo LDFLAGS: ${SRCDIR}/lib/libhotspot.a
#include <stdlib.h>
#include "lib/hotspot.h"

// The library keeps pointers to its heap, so this has to be in C's memory. The results are here too,
// because Go can't align a union, and mustn't hold the placeholder pointer of an empty list.
typedef struct {
	hotspot_Heap heap;
	hotspot_FinderOrInvalidOption made;
	hotspot_NothingOrRefusal added;

	// A heap keeps the memory that's been freed in it. So each report gets a new one, which goes with it.
	hotspot_Heap report_heap;
	hotspot_Report report;
	hotspot_ComparisonOrNoneOrComparisonRefusal compared;
} state;

static void free_report(state *s) {
	hotspot_free_heap(&s->report_heap);
	s->report_heap = (hotspot_Heap){0};
}

static hotspot_Finder *finder_of(state *s) { return &s->made.ok; }
static hotspot_InvalidOption invalid_option(state *s) { return s->made.failed; }
static uint8_t refusal_kind(state *s) { return s->added.failed.kind; }
static int64_t refused_index(state *s) { return s->added.failed.negative_bytes; }
*/
import "C"

import (
	"cmp"
	"embed"
	"errors"
	"fmt"
	"math"
	"math/bits"
	"runtime"
	"sync"
	"sync/atomic"
	"unsafe"
)

// Go only knows of the files in lib if they're embedded. So this has `go mod vendor` copy them, and
// Go's cache notice each new build. The linker leaves them out of the program.
//
//go:embed lib
var _ embed.FS

var (
	ErrOptions       = errors.New("hotspot: invalid options")
	ErrShare         = errors.New("hotspot: a share must be from 0.000001 to 1")
	ErrNegativeBytes = errors.New("hotspot: negative byte count")
	ErrTotalTooLarge = errors.New("hotspot: the interval's total would overflow an int64")
	ErrClosed        = errors.New("hotspot: the finder is closed")

	// These refuse a comparison, as ErrShare does.
	ErrBaselineOff         = errors.New("hotspot: comparing needs the KeepBaseline option")
	ErrScale               = errors.New("hotspot: a scale must be from 0.000001 to 1000")
	ErrChoice              = errors.New("hotspot: a choice must be Replace, Keep or ReplaceIfQuiet")
	ErrScaledTotalTooLarge = errors.New("hotspot: the scale times the baseline's total would overflow an int64")

	// ErrStopped means that the library ran out of memory, or hit a bug. The finder's counts are
	// lost and it returns this from then on, so close it and make another.
	ErrStopped = errors.New("hotspot: the finder has stopped")

	// Add checks a batch's bytes as the library does, so only a bug can make the two disagree.
	errRefusedLate  = fmt.Errorf("%w: a batch was refused after it was accepted", ErrStopped)
	errAcceptedLate = fmt.Errorf("%w: a batch was accepted after it was refused", ErrStopped)
)

// Options limit a Finder's memory, and say what a request weighs. A field that's left zero gets its
// default.
type Options struct {
	// Budget is the most counters that there may be. It's at least 2*MaxDepth. The default is 16384.
	Budget int
	// MaxDepth is the deepest level that gets counters, up to 256. The default is 16.
	MaxDepth int
	// MaxPathBytes is the length of the longest branch that gets a counter. The default is 512.
	MaxPathBytes int
	// KeepBaseline makes the Finder keep one ended interval, to compare others with. Each of the two
	// gets half of Budget, which then has to be at least 4*MaxDepth.
	KeepBaseline bool
	// Charge is a fixed cost in bytes, such as for headers. Each request weighs its Bytes plus this, and
	// every answer that's in bytes is in that weight. It can't be negative. The default is 0.
	Charge int64
}

// A Request is one request that was served. Its Path is compared byte for byte, so pass the one
// that it was routed on, without the query. Bytes are those that were really sent, and not a declared
// length, which may be -1 or huge.
type Request struct {
	Path  string
	Bytes int64
}

// Bounds hold a number of bytes that's from Lower to Upper, inclusive.
type Bounds struct{ Lower, Upper int64 }

// A Spot is a branch that's heavy even without the traffic of the spots below it.
type Spot struct {
	Path  string // The root's is "".
	Total Bounds // all the bytes under Path
	Own   Bounds // those that aren't under a more specific spot
}

// A Report describes an interval.
type Report struct {
	Requests  int64  // the number of requests, exactly, including those of 0 bytes
	Refused   int64  // the number in batches that Add refused, exactly, which are in no other figure
	Total     int64  // all the bytes, exactly, including Charge for each request
	Threshold int64  // the least Own.Lower that gets a branch listed
	MaxError  int64  // the most that the bounds on any spot's Total are apart
	Truncated int64  // the bytes of requests whose paths went past MaxDepth or MaxPathBytes
	Counters  int    // the counters in use
	Spots     []Spot // busiest first
}

// A Finder counts the traffic of the current interval. Any number of goroutines may use it at once.
type Finder struct {
	maxPathBytes int
	charge       int64
	failure      atomic.Pointer[error] // what every call returns, once it has stopped or is closed
	closing      sync.Once

	// queue.go explains these.
	adding        chan struct{} // has a token for each call of Add that's running
	spare, queued chan *parcel
	hasCounter    atomic.Bool

	// This puts the batches and the other calls in one order. It's taken before counting.
	ordering sync.Mutex
	total    int64 // the bytes and charges that this interval has accepted, including those that are queued

	counting sync.Mutex
	state    *C.state
	handle   *C.hotspot_Finder
}

// New returns a Finder with no traffic. Close it to free its memory.
func New(options Options) (*Finder, error) {
	settings := C.hotspot_Options{
		budget:         C.int64_t(cmp.Or(options.Budget, 16384)),
		max_depth:      C.int64_t(cmp.Or(options.MaxDepth, 16)),
		max_path_bytes: C.int64_t(cmp.Or(options.MaxPathBytes, 512)),
		keeps_baseline: C.bool(options.KeepBaseline),
		charge:         C.int64_t(options.Charge),
	}
	state := (*C.state)(C.malloc(C.sizeof_state))
	*state = C.state{}
	f := &Finder{
		maxPathBytes: int(settings.max_path_bytes),
		charge:       options.Charge,
		adding:       make(chan struct{}, mostAdding),
		spare:        make(chan *parcel, parcelCount),
		queued:       make(chan *parcel, parcelCount),
		state:        state,
		handle:       C.finder_of(state),
	}
	err := f.call(func() C.hotspot_TryStatus {
		return C.hotspot_try_Finder_new(&state.heap, &settings, &state.made)
	})
	if err == nil && state.made.kind != C.hotspot_FinderOrInvalidOption_ok {
		err = fmt.Errorf("%w: %s", ErrOptions, optionRules[C.invalid_option(state)])
	}
	for err == nil && len(f.spare) < parcelCount {
		var p *parcel
		p, err = newParcel(f.handle)
		f.spare <- p
	}
	if err != nil {
		f.Close()
		return nil, err
	}
	return f, nil
}

var optionRules = [...]string{
	C.hotspot_InvalidOption_budget:         "Budget must be at least twice MaxDepth, or four times with KeepBaseline",
	C.hotspot_InvalidOption_max_depth:      fmt.Sprint("MaxDepth must be from 1 to ", C.hotspot_deepest_level),
	C.hotspot_InvalidOption_max_path_bytes: "MaxPathBytes can't be negative",
	C.hotspot_InvalidOption_charge:         "Charge can't be negative",
}

// Add counts all of a batch, or returns an error and counts none of it. The requests of a batch that
// gets ErrNegativeBytes or ErrTotalTooLarge are in the report's Refused. It keeps no reference to
// the batch, so the caller may reuse it. The counting may go on after it returns, but any later
// call sees all of it.
func (f *Finder) Add(batch []Request) error {
	f.adding <- struct{}{}
	defer func() { <-f.adding }()
	if err := f.err(); err != nil {
		return err
	}

	// The first parcel is filled before the batch takes its turn, and most batches need no other.
	p := <-f.spare
	bytes, isValid := totalOf(batch, f.charge)
	var rest []Request
	if isValid {
		rest = f.fill(p, batch)
	}

	f.ordering.Lock()
	defer f.ordering.Unlock()
	if !isValid || bytes > math.MaxInt64-f.total {
		f.spare <- p
		return f.refuse(batch)
	}
	f.total += bytes

	for len(rest) > 0 {
		f.enqueue(p)
		p = <-f.spare
		rest = f.fill(p, rest)
	}
	if len(batch) >= leastQueued {
		f.enqueue(p)
	} else {
		f.counting.Lock()
		f.countQueued()
		f.count(p)
		f.counting.Unlock()
		f.spare <- p
	}
	return f.err()
}

// fill puts the first requests of a batch in a parcel, and returns the rest.
func (f *Finder) fill(p *parcel, batch []Request) []Request {
	rest, err := p.fill(batch, f.maxPathBytes)
	if err != nil {
		f.stop(err)
		return nil
	}
	return rest
}

// count adds a parcel whose bytes fit the total. If that stops the finder, later calls will say so.
// The caller holds f.counting.
func (f *Finder) count(p *parcel) {
	err := f.call(func() C.hotspot_TryStatus {
		return C.hotspot_try_Finder_add_parcel(&f.state.heap, f.handle, &p.state.handle, &f.state.added)
	})
	if err == nil && f.state.added.kind != C.hotspot_NothingOrRefusal_ok {
		f.stop(errRefusedLate)
	}
}

// totalOf adds up a batch's bytes and charges. It returns false if a count is negative, or the sum
// overflows.
func totalOf(batch []Request, charge int64) (int64, bool) {
	overflow, charges := bits.Mul64(uint64(len(batch)), uint64(charge))
	total := int64(charges)
	signs := total
	for i := range batch {
		total += batch[i].Bytes
		signs |= batch[i].Bytes | total
	}
	return total, overflow == 0 && signs >= 0
}

// refuse has the library note a batch whose bytes don't fit, and say why. The caller holds f.ordering.
func (f *Finder) refuse(batch []Request) error {
	requests := make([]C.hotspot_Request, len(batch))
	for i, request := range batch {
		requests[i].bytes = C.int64_t(request.Bytes)
	}
	slice := C.hotspot_RequestSlice{data: unsafe.SliceData(requests), size: C.size_t(len(requests))}

	f.counting.Lock()
	defer f.counting.Unlock()
	f.countQueued()
	err := f.call(func() C.hotspot_TryStatus {
		return C.hotspot_try_Finder_add(&f.state.heap, f.handle, slice, &f.state.added)
	})
	switch {
	case err != nil:
		return err
	case f.state.added.kind == C.hotspot_NothingOrRefusal_ok:
		f.stop(errAcceptedLate)
		return f.err()
	case C.refusal_kind(f.state) == C.hotspot_Refusal_negative_bytes:
		return fmt.Errorf("%w in request %d", ErrNegativeBytes, C.refused_index(f.state))
	default:
		return ErrTotalTooLarge
	}
}

// Bounds returns bounds on the bytes that any branch has had so far in this interval. Name a folder
// without a slash at its end.
func (f *Finder) Bounds(branch string) (Bounds, error) {
	var pinner runtime.Pinner
	defer pinner.Unpin()

	f.lock()
	defer f.unlock()
	var bounds C.hotspot_Bounds
	err := f.call(func() C.hotspot_TryStatus {
		return C.hotspot_try_Finder_bounds(&f.state.heap, f.handle, lend(&pinner, branch), &bounds)
	})
	return goBounds(bounds), err
}

// Peek reports on the interval so far. A branch is heavy if it has the given share of all the
// bytes, such as 0.05. The share is rounded to the nearest millionth.
func (f *Finder) Peek(share float64) (Report, error) {
	shareParts, err := roundShare(share)
	if err != nil {
		return Report{}, err
	}

	f.lock()
	defer f.unlock()
	return f.report(shareParts)
}

// EndInterval reports as Peek does, and starts the next interval. Each batch is in just one. With
// KeepBaseline, the interval that ends becomes the baseline.
func (f *Finder) EndInterval(share float64) (Report, error) {
	shareParts, err := roundShare(share)
	if err != nil {
		return Report{}, err
	}

	f.lock()
	defer f.unlock()
	report, err := f.report(shareParts)
	if err != nil {
		return Report{}, err
	}
	return report, f.startInterval(Replace, unscaled, false)
}

// startInterval ends the interval, once it's been reported. The scale and the surges are those of its
// comparison, and only matter to ReplaceIfQuiet. The caller has called f.lock.
func (f *Finder) startInterval(choice Choice, scale roundedScale, hasSurge bool) error {
	f.total = 0
	return f.call(func() C.hotspot_TryStatus {
		return C.hotspot_try_Finder_start_interval(&f.state.heap, f.handle, choices[choice], C.int64_t(scale), C.bool(hasSurge))
	})
}

// Close frees the Finder's memory. It's safe to call more than once.
func (f *Finder) Close() {
	f.closing.Do(func() {
		for range mostAdding {
			f.adding <- struct{}{}
		}
		f.failure.Store(&ErrClosed)
		for range mostAdding {
			<-f.adding
		}

		// No call of Add has a parcel now, so after this they're all spare.
		f.lock()
		defer f.unlock()
		for len(f.spare) > 0 {
			(<-f.spare).close()
		}
		f.freeReport()
		C.hotspot_free_heap(&f.state.heap)
		C.free(unsafe.Pointer(f.state))
		f.state, f.handle = nil, nil
	})
}

// report has the library make a report, and moves it to Go's memory. The caller has called f.lock.
func (f *Finder) report(share roundedShare) (Report, error) {
	err := f.call(func() C.hotspot_TryStatus {
		return C.hotspot_try_Finder_report(&f.state.report_heap, f.handle, C.int64_t(share), &f.state.report)
	})
	if err != nil {
		return Report{}, err
	}
	defer f.freeReport()
	return goReport(&f.state.report), nil
}

// freeReport frees the library's last report or comparison.
func (f *Finder) freeReport() { C.free_report(f.state) }

// call makes one call into the library, if the Finder is still usable. The caller holds f.counting.
func (f *Finder) call(try func() C.hotspot_TryStatus) error {
	if err := f.err(); err != nil {
		return err
	}
	err := attempt(try)
	if err != nil {
		f.stop(err)
	}
	return err
}

func (f *Finder) stop(err error) {
	f.failure.CompareAndSwap(nil, &err)
}

// err returns why the Finder can't be used any more, or nil if it can.
func (f *Finder) err() error {
	if err := f.failure.Load(); err != nil {
		return *err
	}
	return nil
}

// attempt makes one call into the library, and returns an error if it stopped.
func attempt(try func() C.hotspot_TryStatus) error {
	// The reason that a call stopped is kept by its thread.
	runtime.LockOSThread()
	defer runtime.UnlockOSThread()
	if try() != C.hotspot_RETURNED {
		return fmt.Errorf("%w: %s", ErrStopped, C.GoString(C.hotspot_stopped()))
	}
	return nil
}

// lend lets the library read s in place, until the pinner lets go.
func lend(pinner *runtime.Pinner, s string) C.hotspot_Bytes {
	if s == "" {
		return C.hotspot_Bytes{}
	}
	data := unsafe.StringData(s)
	pinner.Pin(data)
	return C.hotspot_Bytes{data: (*C.uint8_t)(data), size: C.size_t(len(s))}
}

func goReport(from *C.hotspot_Report) Report {
	report := Report{
		Requests:  int64(from.requests),
		Refused:   int64(from.refused),
		Total:     int64(from.total),
		Threshold: int64(from.threshold),
		MaxError:  int64(from.max_error),
		Truncated: int64(from.truncated),
		Counters:  int(from.counters),
	}
	for i := range from.spots.size {
		spot := &unsafe.Slice(from.spots.data, from.spots.size)[i]
		path := goPath(&spot.path.data, spot.path.size)
		report.Spots = append(report.Spots, Spot{path, goBounds(spot.total), goBounds(spot.own)})
	}
	return report
}

// goPath copies a path. An empty one has a placeholder for its pointer, which Go mustn't hold.
func goPath(data **C.uint8_t, size C.size_t) string {
	if size == 0 {
		return ""
	}
	return string(unsafe.Slice((*byte)(*data), size))
}

func goBounds(from C.hotspot_Bounds) Bounds {
	return Bounds{Lower: int64(from.lower), Upper: int64(from.upper)}
}
