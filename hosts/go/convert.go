package hotspot

// Copies the library's answers to Go's memory.

// #include "lib/hotspot.h"
import "C"

import "unsafe"

func goReport(from *C.hotspot_Report) Report {
	report := Report{
		Requests:  int64(from.requests),
		Refused:   int64(from.refused),
		Total:     int64(from.total),
		Threshold: int64(from.threshold),
		MaxError:  int64(from.max_error),
		Truncated: int64(from.truncated),
		Counters:  int(from.counters),
	}
	for i := range from.spots.size {
		spot := &unsafe.Slice(from.spots.data, from.spots.size)[i]
		path := goPath(&spot.path.data, spot.path.size)
		report.Spots = append(report.Spots, Spot{path, goBounds(spot.total), goBounds(spot.own)})
	}
	return report
}

func goComparison(from *C.hotspot_Comparison) Comparison {
	comparison := Comparison{
		HasBaseline:      true,
		BaselineTotal:    int64(from.baseline_total),
		BaselineCounters: int(from.baseline_counters),
		BaselineAge:      int64(from.baseline_age),
		Doubt:            uint64(from.doubt),
	}
	for i := range from.surges.size {
		surge := &unsafe.Slice(from.surges.data, from.surges.size)[i]
		comparison.Surges = append(comparison.Surges, Surge{
			Path:      goPath(&surge.path.data, surge.path.size),
			Now:       goBounds(surge.now),
			Baseline:  goBounds(surge.baseline),
			Growth:    goBounds(surge.growth),
			OwnGrowth: goBounds(surge.own_growth),
		})
	}
	return comparison
}

// goPath copies a path. An empty one has a placeholder for its pointer, which Go mustn't hold.
func goPath(data **C.uint8_t, size C.size_t) string {
	if size == 0 {
		return ""
	}
	return string(unsafe.Slice((*byte)(*data), size))
}

func goBounds(from C.hotspot_Bounds) Bounds {
	return Bounds{Lower: int64(from.lower), Upper: int64(from.upper)}
}
