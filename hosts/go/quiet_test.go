package hotspot

import (
	"math"
	"testing"
)

func TestTrafficIsNormalAgainAfterAnOutage(t *testing.T) {
	f := newFinder(t, Options{KeepBaseline: true})
	for interval, age := range []int64{0, 1, 1, 2, 1} {
		if interval != 2 {
			add(t, f, Request{"/a", 600}, Request{"/b", 400})
		}
		var want Comparison
		if interval > 0 {
			want = Comparison{HasBaseline: true, BaselineTotal: 1000, BaselineCounters: 3, BaselineAge: age}
		}
		wantEqual(t, mustCompare(f.EndAndCompare(0.02, 1, ReplaceIfQuiet)).Comparison, want)
	}
}

func TestAQuietIntervalHasAtLeastHalfOfTheScaledBaseline(t *testing.T) {
	for _, sample := range []struct {
		charge, baseline, now int64
		scale                 float64
		isQuiet               bool
	}{
		{0, 1000, 500, 1, true},
		{0, 1000, 499, 1, false},
		{0, 1001, 501, 1, true},
		{0, 1001, 500, 1, false},
		{0, 1000, 125, 0.25, true},
		{0, 1000, 124, 0.25, false},
		{100, 900, 400, 1, true},
		{100, 900, 399, 1, false},
		{0, math.MaxInt64, 1 << 62, 1, true},
		{0, math.MaxInt64, 1<<62 - 1, 1, false},
		{0, math.MaxInt64, math.MaxInt64, 1, true},

		// The scaled total isn't rounded, and a request of 0 bytes doesn't make a total.
		{0, 1001, 125, 0.25, false},
		{0, 1000, 500_000, 1000, true},
		{0, 1000, 499_999, 1000, false},
		{0, 0, 0, 1, false},
	} {
		f := withBaseline(t, Options{Charge: sample.charge}, Request{"/a", sample.baseline})
		add(t, f, Request{"/a", sample.now})
		wantEqual(t, mustCompare(f.EndAndCompare(0.02, sample.scale, ReplaceIfQuiet)).Surges, nil)

		total, age := sample.baseline+sample.charge, int64(2)
		if sample.isQuiet {
			total, age = sample.now+sample.charge, 1
		}
		if got := mustCompare(f.PeekAndCompare(0.02, 1)); got.BaselineTotal != total || got.BaselineAge != age {
			t.Errorf("%+v left a baseline of %d at age %d", sample, got.BaselineTotal, got.BaselineAge)
		}
	}
}

func TestAnEmptyIntervalIsOnlyABaselineIfTheCallerInsists(t *testing.T) {
	f := newFinder(t, Options{KeepBaseline: true})
	wantEqual(t, mustCompare(f.EndAndCompare(0.02, 1, ReplaceIfQuiet)).Comparison, Comparison{})
	add(t, f, Request{"/a", 600})
	wantEqual(t, mustCompare(f.EndAndCompare(0.02, 1, ReplaceIfQuiet)).Comparison, Comparison{})
	wantEqual(t, mustCompare(f.EndAndCompare(0.02, 1, Replace)).Comparison,
		Comparison{HasBaseline: true, BaselineTotal: 600, BaselineCounters: 2, BaselineAge: 1})

	add(t, f, Request{"/a", 600})
	wantEqual(t, mustCompare(f.EndAndCompare(0.02, 1, ReplaceIfQuiet)).Comparison, Comparison{
		HasBaseline: true, BaselineCounters: 1, BaselineAge: 1, Surges: []Surge{exactSurge("/a", 600, 0, 600, 600)},
	})
}

func TestHalfIsWorkedOutFromTheRoundedScale(t *testing.T) {
	for scale, half := range map[float64]int64{0.0000014: 5, 0.0000016: 10} {
		for now, baseline := range map[int64]int64{half: half, half - 1: 10_000_000} {
			f := withBaseline(t, Options{}, Request{"/a", 10_000_000})
			add(t, f, Request{"/a", now})
			wantEqual(t, mustCompare(f.EndAndCompare(0.02, scale, ReplaceIfQuiet)).Surges, nil)
			wantEqual(t, mustCompare(f.PeekAndCompare(0.02, 1)).BaselineTotal, baseline)
		}
	}
}

func TestRefusedRequestsHaveNoSayInWhatIsQuiet(t *testing.T) {
	f := withBaseline(t, Options{}, Request{"/a", 1000})
	add(t, f, Request{"/a", 500})
	wantError(t, f.Add([]Request{{"/b", 9000}, {"/c", -1}}), ErrNegativeBytes, "request 1")
	ended := mustCompare(f.EndAndCompare(0.02, 1, ReplaceIfQuiet))
	wantEqual(t, ended.Requests, 1)
	wantEqual(t, ended.Refused, 2)
	wantEqual(t, ended.Total, 500)
	wantEqual(t, ended.Surges, nil)

	next := mustCompare(f.PeekAndCompare(0.02, 1))
	wantEqual(t, next.BaselineTotal, 500)
	wantEqual(t, next.BaselineAge, 1)
}
