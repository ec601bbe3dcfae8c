package hotspot

// A Surge is a branch that grew by the report's Threshold, even without the growth of the surges
// below it.
type Surge struct {
	Path      string // The root's is "".
	Now       Bounds // all the bytes under Path in this interval
	Baseline  Bounds // and in the baseline, unscaled
	Growth    Bounds // Now, less the scale times Baseline
	OwnGrowth Bounds // the same, without either interval's bytes under a more specific surge
}

// A Comparison says how an interval differs from the baseline.
type Comparison struct {
	HasBaseline      bool  // If there's none yet, the other fields are zero.
	BaselineTotal    int64 // all of its bytes, exactly
	BaselineCounters int   // the counters that it has
	BaselineAge      int64 // 1 if it's the interval just before

	// Doubt is the report's MaxError plus the scale times the baseline's, rounded up. Each of those can
	// be nearly the largest int64.
	Doubt uint64

	Surges []Surge // by OwnGrowth.Lower, highest first
}

// A Choice says whether an interval that ends becomes the baseline. The zero value isn't one.
type Choice int

const (
	Replace Choice = iota + 1 // It does.
	Keep                      // It doesn't, and the baseline gets older.

	// It does if it lists no surge, and its total is above 0 and at least half of the scale times the
	// baseline's. A lasting surge or drop below half is never quiet, so watch BaselineAge.
	ReplaceIfQuiet
)

// PeekAndCompare reports as Peek does, and compares the same requests with the baseline. That's first
// multiplied by scale, such as 0.25 a quarter of the way through an interval. The scale is rounded to
// the nearest millionth.
func (f *Finder) PeekAndCompare(share, scale float64) (Report, Comparison, error) {
	shareParts, scaleParts, err := roundShareAndScale(share, scale)
	if err != nil {
		return Report{}, Comparison{}, err
	}

	f.lock()
	defer f.unlock()
	return f.reportAndCompare(shareParts, scaleParts)
}

// EndAndCompare answers as PeekAndCompare does, and starts the next interval. The choice says whether
// the one that ends becomes the baseline. If it's refused, nothing ends or changes.
func (f *Finder) EndAndCompare(share, scale float64, choice Choice) (Report, Comparison, error) {
	if !choice.isValid() {
		return Report{}, Comparison{}, ErrChoice
	}
	shareParts, scaleParts, err := roundShareAndScale(share, scale)
	if err != nil {
		return Report{}, Comparison{}, err
	}

	f.lock()
	defer f.unlock()
	report, comparison, err := f.reportAndCompare(shareParts, scaleParts)
	if err != nil {
		return Report{}, Comparison{}, err
	}
	return report, comparison, f.startInterval(choice, scaleParts, len(comparison.Surges) > 0)
}
