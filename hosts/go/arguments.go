package hotspot

// The library would stop the finder for a share, a scale or a choice that's out of range. So each call
// checks its own here, once, before it touches the finder.

// #include "lib/hotspot.h"
import "C"

import "math"

// These are in range, and in millionths.
type (
	roundedShare int64
	roundedScale int64
)

const unscaled roundedScale = C.hotspot_whole_scale

func roundShare(share float64) (roundedShare, error) {
	parts, ok := inParts(share, C.hotspot_whole_share, C.hotspot_whole_share)
	if !ok {
		return 0, ErrShare
	}
	return roundedShare(parts), nil
}

func roundShareAndScale(share, scale float64) (roundedShare, roundedScale, error) {
	rounded, err := roundShare(share)
	if err != nil {
		return 0, 0, err
	}
	parts, ok := inParts(scale, C.hotspot_whole_scale, C.hotspot_largest_scale)
	if !ok {
		return 0, 0, ErrScale
	}
	return rounded, roundedScale(parts), nil
}

// inParts rounds a number to the nearest part, where 1 is whole parts. It returns false unless the
// number is from one part to most parts.
func inParts(number, whole, most float64) (int64, bool) {
	// This is written so as to refuse NaN too.
	if !(number >= 1/whole && number <= most/whole) {
		return 0, false
	}
	return int64(math.Round(number * whole)), true
}

var choices = map[Choice]C.hotspot_Choice{
	Replace:        C.hotspot_Choice_replace,
	Keep:           C.hotspot_Choice_keep,
	ReplaceIfQuiet: C.hotspot_Choice_replace_if_quiet,
}

func (c Choice) isValid() bool {
	_, ok := choices[c]
	return ok
}
