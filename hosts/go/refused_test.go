package hotspot

import (
	"math"
	"testing"
)

func TestAReportHasTheRequestsThatWereRefused(t *testing.T) {
	type reporter func(f *Finder) Report
	for _, calls := range []struct {
		options   Options
		peek, end reporter
	}{
		{
			Options{},
			func(f *Finder) Report { return must(f.Peek(0.02)) },
			func(f *Finder) Report { return must(f.EndInterval(0.02)) },
		},
		{
			Options{KeepBaseline: true},
			func(f *Finder) Report { return mustCompare(f.PeekAndCompare(0.02, 1)).Report },
			func(f *Finder) Report { return mustCompare(f.EndAndCompare(0.02, 1, ReplaceIfQuiet)).Report },
		},
	} {
		f := newFinder(t, calls.options)
		wantError(t, f.Add([]Request{{"/a", 5}, {"/b", -1}}), ErrNegativeBytes, "request 1")
		add(t, f, Request{"/c", 7})
		want := Report{Requests: 1, Refused: 2, Total: 7, Threshold: 1, Counters: 2, Spots: []Spot{exactSpot("/c", 7, 7)}}
		for _, report := range []reporter{calls.peek, calls.peek, calls.end} {
			wantEqual(t, report(f), want)
		}
		wantEqual(t, calls.peek(f), Report{Threshold: 1, Counters: 1})

		add(t, f, Request{"/big", math.MaxInt64})
		want = calls.peek(f)
		wantError(t, f.Add([]Request{{"/a", 5}, {"/b", 0}, {"/c", 1}}), ErrTotalTooLarge, "")
		want.Requests, want.Refused = 1, 3
		wantEqual(t, calls.end(f), want)
	}
}

func TestARefusedEndKeepsTheNumberRefused(t *testing.T) {
	f := newFinder(t, Options{KeepBaseline: true})
	wantError(t, f.Add([]Request{{"/a", -1}}), ErrNegativeBytes, "request 0")
	_, err := f.EndInterval(0)
	wantError(t, err, ErrShare, "")
	wantError(t, errorOf(f.EndAndCompare(0.1, 0, Replace)), ErrScale, "")

	got := mustCompare(f.PeekAndCompare(0.1, 1))
	wantEqual(t, got.Refused, 1)
	wantEqual(t, got.HasBaseline, false)
}
