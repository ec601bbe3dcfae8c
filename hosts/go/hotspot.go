// Package hotspot finds the busiest branches of a path hierarchy in a flood of requests, in fixed
// memory and with bounds on every count.
//
// A branch is a path that's cut off just before a slash, or at its end. So "/acme/img/a.png" is
// under "/acme", "/acme/img" and itself. Every path is also under the root, which is "".
//
// Make a [Finder] with [New], give it batches with [Finder.Add], and call [Finder.EndInterval] for each
// report. To see what grew since a normal interval, call [Finder.EndAndCompare] in its place.
package hotspot

import (
	"cmp"
	"errors"
)

var (
	ErrOptions       = errors.New("hotspot: invalid options")
	ErrShare         = errors.New("hotspot: a share must be from 0.000001 to 1")
	ErrNegativeBytes = errors.New("hotspot: negative byte count")
	ErrTotalTooLarge = errors.New("hotspot: the interval's total would overflow an int64")
	ErrClosed        = errors.New("hotspot: the finder is closed")

	// These refuse a comparison, as ErrShare does.
	ErrBaselineOff         = errors.New("hotspot: comparing needs the KeepBaseline option")
	ErrScale               = errors.New("hotspot: a scale must be from 0.000001 to 1000")
	ErrChoice              = errors.New("hotspot: a choice must be Replace, Keep or ReplaceIfQuiet")
	ErrScaledTotalTooLarge = errors.New("hotspot: the scale times the baseline's total would overflow an int64")

	// ErrStopped means that the library ran out of memory, or hit a bug. The finder's counts are
	// lost and it returns this from then on, so close it and make another.
	ErrStopped = errors.New("hotspot: the finder has stopped")
)

// Options limit a Finder's memory, and say what a request weighs. A field that's left zero gets its
// default.
type Options struct {
	// Budget is the most counters that there may be. It's at least 2*MaxDepth. The default is 16384.
	Budget int
	// MaxDepth is the deepest level that gets counters, up to 256. The default is 16.
	MaxDepth int
	// MaxPathBytes is the length of the longest branch that gets a counter. The default is 512.
	MaxPathBytes int
	// KeepBaseline makes the Finder keep one ended interval, to compare others with. Each of the two
	// gets half of Budget, which then has to be at least 4*MaxDepth.
	KeepBaseline bool
	// Charge is a fixed cost in bytes, such as for headers. Each request weighs its Bytes plus this, and
	// every answer that's in bytes is in that weight. It can't be negative. The default is 0.
	Charge int64
}

// A Request is one request that was served. Its Path is compared byte for byte, so pass the one
// that it was routed on, without the query. Bytes are those that were really sent, and not a declared
// length, which may be -1 or huge.
type Request struct {
	Path  string
	Bytes int64
}

// Bounds hold a number of bytes that's from Lower to Upper, inclusive.
type Bounds struct{ Lower, Upper int64 }

// A Spot is a branch that's heavy even without the traffic of the spots below it.
type Spot struct {
	Path  string // The root's is "".
	Total Bounds // all the bytes under Path
	Own   Bounds // those that aren't under a more specific spot
}

// A Report describes an interval.
type Report struct {
	Requests  int64  // the number of requests, exactly, including those of 0 bytes
	Refused   int64  // the number in batches that Add refused, exactly, which are in no other figure
	Total     int64  // all the bytes, exactly, including Charge for each request
	Threshold int64  // the least Own.Lower that gets a branch listed
	MaxError  int64  // the most that the bounds on any spot's Total are apart
	Truncated int64  // the bytes of requests whose paths went past MaxDepth or MaxPathBytes
	Counters  int    // the counters in use
	Spots     []Spot // busiest first
}

// New returns a Finder with no traffic. Close it to free its memory.
func New(options Options) (*Finder, error) {
	options.Budget = cmp.Or(options.Budget, 16384)
	options.MaxDepth = cmp.Or(options.MaxDepth, 16)
	options.MaxPathBytes = cmp.Or(options.MaxPathBytes, 512)
	return openFinder(options)
}

// Add counts all of a batch, or returns an error and counts none of it. The requests of a batch that
// gets ErrNegativeBytes or ErrTotalTooLarge are in the report's Refused. It keeps no reference to
// the batch, so the caller may reuse it. The counting may go on after it returns, but any later
// call sees all of it.
func (f *Finder) Add(batch []Request) error {
	return f.acceptOrRefuse(batch)
}

// Bounds returns bounds on the bytes that any branch has had so far in this interval. Name a folder
// without a slash at its end.
func (f *Finder) Bounds(branch string) (Bounds, error) {
	f.lock()
	defer f.unlock()
	return f.bounds(branch)
}

// Peek reports on the interval so far. A branch is heavy if it has the given share of all the
// bytes, such as 0.05. The share is rounded to the nearest millionth.
func (f *Finder) Peek(share float64) (Report, error) {
	shareParts, err := roundShare(share)
	if err != nil {
		return Report{}, err
	}

	f.lock()
	defer f.unlock()
	return f.report(shareParts)
}

// EndInterval reports as Peek does, and starts the next interval. Each batch is in just one. With
// KeepBaseline, the interval that ends becomes the baseline.
func (f *Finder) EndInterval(share float64) (Report, error) {
	shareParts, err := roundShare(share)
	if err != nil {
		return Report{}, err
	}

	f.lock()
	defer f.unlock()
	report, err := f.report(shareParts)
	if err != nil {
		return Report{}, err
	}
	return report, f.startInterval(Replace, unscaled, false)
}

// Close frees the Finder's memory. It's safe to call more than once.
func (f *Finder) Close() {
	f.closing.Do(f.free)
}
