package hotspot

import (
	"fmt"
	"math"
	"slices"
	"testing"
)

func TestASmallTenantJumpsAndStaysUp(t *testing.T) {
	f := newFinder(t, Options{KeepBaseline: true})
	add(t, f, Request{"/big/a", 600}, Request{"/big/b", 300}, Request{"/small/x", 100})
	first := mustCompare(f.EndAndCompare(0.1, 1, ReplaceIfQuiet))
	wantEqual(t, first.Total, 1000)
	wantEqual(t, first.Comparison, Comparison{})

	overload := []Request{{"/big/a", 600}, {"/big/b", 300}, {"/small/x", 300}}
	want := Comparison{HasBaseline: true, BaselineTotal: 1000, BaselineCounters: 6, Surges: []Surge{
		exactSurge("/small/x", 300, 100, 200, 200),
	}}
	for _, choice := range []Choice{ReplaceIfQuiet, Keep, Replace} {
		add(t, f, overload...)
		want.BaselineAge++
		report := must(f.Peek(0.1))
		wantEqual(t, report.Threshold, 120)
		wantEqual(t, mustCompare(f.PeekAndCompare(0.1, 1)), answer{report, want})
		wantEqual(t, mustCompare(f.EndAndCompare(0.1, 1, choice)), answer{report, want})
	}

	add(t, f, overload...)
	wantEqual(t, mustCompare(f.EndAndCompare(0.1, 1, Keep)).Comparison,
		Comparison{HasBaseline: true, BaselineTotal: 1200, BaselineCounters: 6, BaselineAge: 1})

	// A quiet interval replaces a baseline of any age.
	add(t, f, Request{"/big/a", 600})
	wantEqual(t, mustCompare(f.EndAndCompare(0.1, 1, ReplaceIfQuiet)).BaselineAge, 2)
	wantEqual(t, mustCompare(f.PeekAndCompare(0.1, 1)).Comparison,
		Comparison{HasBaseline: true, BaselineTotal: 600, BaselineCounters: 3, BaselineAge: 1})
}

func TestKeepingNoBaselineLeavesNone(t *testing.T) {
	f := newFinder(t, Options{KeepBaseline: true})
	for range 2 {
		add(t, f, Request{"/a", 5})
		got := mustCompare(f.EndAndCompare(0.1, 1, Keep))
		wantEqual(t, got.Total, 5)
		wantEqual(t, got.Comparison, Comparison{})
	}
}

func TestAParentIsNotBlamedForItsChildsGrowth(t *testing.T) {
	f := withBaseline(t, Options{}, Request{"/t/a", 100}, Request{"/t/b", 100}, Request{"/t/c", 100}, Request{"/u", 700})
	add(t, f, Request{"/t/a", 400}, Request{"/t/b", 100}, Request{"/t/c", 100}, Request{"/u", 700})
	child := exactSurge("/t/a", 400, 100, 300, 300)
	wantEqual(t, mustCompare(f.PeekAndCompare(0.1, 1)).Surges, []Surge{child})

	add(t, f, Request{"/t/b", 100}, Request{"/t/c", 100})
	got := mustCompare(f.PeekAndCompare(0.1, 1))
	wantEqual(t, got.Threshold, 150)
	wantEqual(t, got.Surges, []Surge{child, exactSurge("/t", 800, 300, 500, 200)})
}

func TestASurgeIsListedThoughTheTotalFalls(t *testing.T) {
	f := withBaseline(t, Options{}, Request{"/t/v1", 500}, Request{"/u", 500})
	add(t, f, Request{"/t/v2", 500}, Request{"/u", 300})
	wantEqual(t, mustCompare(f.PeekAndCompare(0.1, 1)).Surges, []Surge{exactSurge("/t/v2", 500, 0, 500, 500)})
}

func TestPartOfAnIntervalIsComparedWithAScaledBaseline(t *testing.T) {
	f := withBaseline(t, Options{}, Request{"/a", 1001}, Request{"/b", 999})
	add(t, f, Request{"/a", 400}, Request{"/b", 250})
	got := mustCompare(f.PeekAndCompare(0.1, 0.25))
	wantEqual(t, got.Threshold, 65)
	wantEqual(t, got.Surges, []Surge{{"/a", exactly(400), exactly(1001), Bounds{149, 150}, Bounds{149, 150}}})
	wantEqual(t, mustCompare(f.PeekAndCompare(0.1, 1)).Surges, nil)
}

func TestAScaleIsRoundedToTheNearestMillionth(t *testing.T) {
	f := withBaseline(t, Options{}, Request{"/a", 1_000_000})
	add(t, f, Request{"/a", 2_000_000_000})
	for scale, scaled := range map[float64]int64{0.000001: 1, 0.0000014: 1, 0.0000016: 2, 1000: 1_000_000_000} {
		wantEqual(t, mustCompare(f.PeekAndCompare(0.1, scale)).Surges[0].Growth, exactly(2_000_000_000-scaled))
	}
}

// /a grew by 99.25, and /b by 99.75.
func TestSurgesThatRoundAlikeGoByPath(t *testing.T) {
	f := withBaseline(t, Options{}, Request{"/a", 3}, Request{"/b", 1})
	add(t, f, Request{"/a", 100}, Request{"/b", 100})
	growth := Bounds{99, 100}
	wantEqual(t, mustCompare(f.PeekAndCompare(0.1, 0.25)).Surges, []Surge{
		{"/a", exactly(100), exactly(3), growth, growth},
		{"/b", exactly(100), exactly(1), growth, growth},
	})
}

func TestWhatTheBaselineFoldedAwayIsNoSurge(t *testing.T) {
	requests := []Request{{"/hot", 5000}}
	for i := range 1000 {
		requests = append(requests, Request{fmt.Sprint("/p", i), 100})
	}
	f := withBaseline(t, Options{Budget: 8, MaxDepth: 2}, requests...)
	half := newFinder(t, Options{Budget: 4, MaxDepth: 2})
	slices.Reverse(requests)
	add(t, f, requests...)
	add(t, half, requests...)
	for _, share := range []float64{0.01, 0.000001} {
		got := mustCompare(f.PeekAndCompare(share, 1))
		wantEqual(t, got.Surges, nil)
		wantEqual(t, got.Counters+got.BaselineCounters <= 8, true)
		wantEqual(t, got.Report, must(half.Peek(share)))
	}

	_, err := New(Options{Budget: 7, MaxDepth: 2, KeepBaseline: true})
	wantError(t, err, ErrOptions, "four times")
	newFinder(t, Options{Budget: 7, MaxDepth: 2})
}

func TestEveryFieldOfAComparisonReachesGo(t *testing.T) {
	f := withBaseline(t, Options{Budget: 6, MaxDepth: 1}, Request{"/a", 3}, Request{"/b", 2}, Request{"/c", 10})
	add(t, f, Request{"/d", 20}, Request{"/e", 21}, Request{"/\xff\x00", 200})
	wantEqual(t, mustCompare(f.PeekAndCompare(0.01, 0.25)).Comparison, Comparison{
		HasBaseline: true, BaselineTotal: 15, BaselineCounters: 3, BaselineAge: 1, Doubt: 21, Surges: []Surge{
			{"/\xff\x00", Bounds{200, 220}, Bounds{0, 2}, Bounds{199, 220}, Bounds{199, 220}},
			{"/e", exactly(21), Bounds{0, 2}, Bounds{20, 21}, Bounds{20, 21}},
		},
	})

	huge := []Request{{"/a", math.MaxInt64 - 1}, {"/b", 1}}
	f = withBaseline(t, Options{Budget: 4, MaxDepth: 1}, huge...)
	add(t, f, huge...)
	wantEqual(t, mustCompare(f.PeekAndCompare(1, 1)).Doubt, 2*(math.MaxInt64-1))
}

func TestRefusedComparisonsChangeNothing(t *testing.T) {
	f := withBaseline(t, Options{}, Request{"/a", 1 << 62})
	add(t, f, Request{"/b", 10})
	for _, scale := range []float64{0, 1000.5, math.NaN(), 0.0000009, -1, math.Inf(1)} {
		wantError(t, errorOf(f.EndAndCompare(0.1, scale, Replace)), ErrScale, "")
		wantError(t, errorOf(f.PeekAndCompare(0.1, scale)), ErrScale, "")
	}
	wantError(t, errorOf(f.EndAndCompare(0.1, 2, Replace)), ErrScaledTotalTooLarge, "")
	wantError(t, errorOf(f.EndAndCompare(0.1, 2, Keep)), ErrScaledTotalTooLarge, "")
	for _, share := range []float64{0, 1.5, math.NaN()} {
		wantError(t, errorOf(f.EndAndCompare(share, 1, Replace)), ErrShare, "")
	}
	for _, choice := range []Choice{0, -1, ReplaceIfQuiet + 1, 256 + Keep} {
		wantError(t, errorOf(f.EndAndCompare(0.1, 1, choice)), ErrChoice, "")
	}

	got := mustCompare(f.PeekAndCompare(0.1, 1.999999))
	wantEqual(t, got.Total, 10)
	wantEqual(t, got.Comparison, Comparison{
		HasBaseline: true, BaselineTotal: 1 << 62, BaselineCounters: 2, BaselineAge: 1,
		Surges: []Surge{exactSurge("/b", 10, 0, 10, 10)},
	})

	// Go's own total is still in step with the library's.
	wantError(t, f.Add([]Request{{"/c", math.MaxInt64 - 9}}), ErrTotalTooLarge, "")
	f.Close()
	wantError(t, errorOf(f.EndAndCompare(0.1, 1, Keep)), ErrClosed, "")
}

func TestComparingNeedsTheOption(t *testing.T) {
	f := newFinder(t, Options{})
	must(f.EndInterval(1))
	add(t, f, Request{"/a", 5})
	wantError(t, errorOf(f.PeekAndCompare(0.1, 1)), ErrBaselineOff, "")
	wantError(t, errorOf(f.EndAndCompare(0.1, 1, Replace)), ErrBaselineOff, "")
	wantEqual(t, must(f.Peek(1)).Total, 5)
}

func TestTheFirstOfSeveralFaultsIsNamed(t *testing.T) {
	open, closed := newFinder(t, Options{}), newFinder(t, Options{})
	closed.Close()
	for f, last := range map[*Finder]error{open: ErrBaselineOff, closed: ErrClosed} {
		wantError(t, errorOf(f.EndAndCompare(0, 0, 0)), ErrChoice, "")
		wantError(t, errorOf(f.EndAndCompare(0, 0, Keep)), ErrShare, "")
		wantError(t, errorOf(f.EndAndCompare(0.1, 0, Keep)), ErrScale, "")
		wantError(t, errorOf(f.EndAndCompare(0.1, 1, Keep)), last, "")
	}
}
