package hotspot

// Asks the library for its answers, and ends intervals. The caller of each method has called f.lock.

/*
#include "lib/hotspot.h"

typedef hotspot_ComparisonOrNoneOrComparisonRefusal compared;

static hotspot_ComparisonOrNone *comparison_of(compared *c) { return &c->ok; }
static hotspot_ComparisonRefusal refusal_of(compared *c) { return c->failed; }
*/
import "C"

import "runtime"

func (f *Finder) bounds(branch string) (Bounds, error) {
	var pinner runtime.Pinner
	defer pinner.Unpin()

	var bounds C.hotspot_Bounds
	err := f.call(func() C.hotspot_TryStatus {
		return C.hotspot_try_Finder_bounds(&f.state.heap, f.handle, lend(&pinner, branch), &bounds)
	})
	return goBounds(bounds), err
}

// report has the library make a report, and moves it to Go's memory.
func (f *Finder) report(share roundedShare) (Report, error) {
	err := f.call(func() C.hotspot_TryStatus {
		return C.hotspot_try_Finder_report(&f.state.report_heap, f.handle, C.int64_t(share), &f.state.report)
	})
	if err != nil {
		return Report{}, err
	}
	defer f.freeReport()
	return goReport(&f.state.report), nil
}

// compare has the library make a comparison, and moves it to Go's memory.
func (f *Finder) compare(share roundedShare, scale roundedScale) (Comparison, error) {
	err := f.call(func() C.hotspot_TryStatus {
		return C.hotspot_try_Finder_compare(&f.state.report_heap, f.handle, C.int64_t(share), C.int64_t(scale), &f.state.compared)
	})
	if err != nil {
		return Comparison{}, err
	}
	defer f.freeReport()
	compared := &f.state.compared
	if compared.kind != C.hotspot_ComparisonOrNoneOrComparisonRefusal_ok {
		return Comparison{}, comparisonRefusals[C.refusal_of(compared)]
	}
	if found := C.comparison_of(compared); found.is_some {
		return goComparison(&found.value), nil
	}
	return Comparison{}, nil
}

var comparisonRefusals = [...]error{
	C.hotspot_ComparisonRefusal_option_is_off:          ErrBaselineOff,
	C.hotspot_ComparisonRefusal_scaled_total_too_large: ErrScaledTotalTooLarge,
}

// reportAndCompare gives both answers for the same requests.
func (f *Finder) reportAndCompare(share roundedShare, scale roundedScale) (Report, Comparison, error) {
	comparison, err := f.compare(share, scale)
	if err != nil {
		return Report{}, Comparison{}, err
	}
	report, err := f.report(share)
	if err != nil {
		return Report{}, Comparison{}, err
	}
	return report, comparison, nil
}

// startInterval ends the interval, once it's been reported. The scale and the surges are those of its
// comparison, and only matter to ReplaceIfQuiet.
func (f *Finder) startInterval(choice Choice, scale roundedScale, hasSurge bool) error {
	f.total = 0
	return f.call(func() C.hotspot_TryStatus {
		return C.hotspot_try_Finder_start_interval(&f.state.heap, f.handle, choices[choice], C.int64_t(scale), C.bool(hasSurge))
	})
}
