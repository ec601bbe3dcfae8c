package hotspot

import (
	"fmt"
	"math"
	"strings"
	"testing"
)

func TestEveryFieldReachesGo(t *testing.T) {
	f := newFinder(t, Options{Budget: 5, MaxDepth: 2})
	add(t, f)
	add(t, f, Request{"/t/a", 3}, Request{"/t/b", 2}, Request{"/t/c/deep", 60}, Request{"", 50})
	add(t, f, Request{"/t/\xff\x00", 200})
	wantEqual(t, must(f.Bounds("/t/a")), Bounds{0, 3})
	wantEqual(t, must(f.Bounds("")), Bounds{315, 315})

	want := Report{Requests: 5, Total: 315, Threshold: 79, MaxError: 3, Truncated: 60, Counters: 4, Spots: []Spot{
		{"/t/\xff\x00", Bounds{200, 203}, Bounds{200, 203}},
		{"", Bounds{315, 315}, Bounds{112, 115}},
	}}
	wantEqual(t, must(f.Peek(0.25)), want)
	wantEqual(t, must(f.EndInterval(0.25)), want)
	wantEqual(t, must(f.EndInterval(0.25)), Report{Threshold: 1, Counters: 1})
}

func TestPathsWithDoubledSlashesAreUnderTheHomePage(t *testing.T) {
	f := newFinder(t, Options{})
	for i := range 20 {
		add(t, f, Request{fmt.Sprintf("//scan%d.php", i), 100})
	}
	wantEqual(t, must(f.Peek(0.2)), Report{Requests: 20, Total: 2000, Threshold: 400, Counters: 22, Spots: []Spot{
		exactSpot("/", 2000, 2000),
	}})
}

func TestASlashAtTheEndNamesAnotherBranch(t *testing.T) {
	f := newFinder(t, Options{})
	add(t, f, Request{"/acme/img/a.png", 900}, Request{"/acme/", 100})
	for branch, bytes := range map[string]int64{
		"": 1000, "/acme": 1000, "/acme/img": 900, "/acme/": 100, "/acme/img/": 0, "/": 0,
	} {
		wantEqual(t, must(f.Bounds(branch)), exactly(bytes))
	}
}

func TestAShareIsRoundedAfterItsRangeIsChecked(t *testing.T) {
	f := newFinder(t, Options{})
	add(t, f, Request{"/a", 3_000_000})
	wantEqual(t, must(f.Peek(0.0000014)).Threshold, 3)
	wantEqual(t, must(f.Peek(0.0000016)).Threshold, 6)
	for _, share := range []float64{0.0000009, 1.0000001} {
		_, err := f.Peek(share)
		wantError(t, err, ErrShare, "")
	}
}

func TestPathsOfEverySizeArePassedWhole(t *testing.T) {
	name := "/" + strings.Repeat("0123456789abcdefghijklmnopqrstuvwxyz!", 4)
	for _, limit := range []int{31, 32, 40, 63, 64, 65, 512} {
		var batch []Request
		want := Report{Requests: int64(len(name)), Threshold: 1, Counters: 1}
		for size := len(name); size > 0; size-- {
			bytes := int64(size)
			batch = append(batch, Request{name[:size], bytes})
			want.Total += bytes
			if size > limit {
				want.Truncated += bytes
			} else {
				want.Counters++
				want.Spots = append(want.Spots, Spot{name[:size], Bounds{bytes, bytes}, Bounds{bytes, bytes}})
			}
		}
		if want.Truncated > 0 {
			root := Spot{"", Bounds{want.Total, want.Total}, Bounds{want.Truncated, want.Truncated}}
			want.Spots = append([]Spot{root}, want.Spots...)
		}

		f := newFinder(t, Options{MaxPathBytes: limit})
		add(t, f, batch...)
		wantEqual(t, must(f.Peek(0.000001)), want)
	}
}

func TestBadOptionsAreNamed(t *testing.T) {
	for words, options := range map[string]Options{
		"Budget must":   {Budget: 31},
		"from 1 to 256": {MaxDepth: 257},
		"MaxPathBytes":  {MaxPathBytes: -1},
		"Charge":        {Charge: -1},
	} {
		_, err := New(options)
		wantError(t, err, ErrOptions, words)
	}
}

func TestRefusedCallsChangeOnlyTheNumberRefused(t *testing.T) {
	f := newFinder(t, Options{})
	add(t, f, Request{"/a", 5})
	before := must(f.Peek(0.000001))

	wantError(t, f.Add([]Request{{"/b", 1}, {"/b", 1}, {"/c", -1}}), ErrNegativeBytes, "request 2")
	wantError(t, f.Add([]Request{{"/b", 1}, {"/c", math.MaxInt64 - 5}}), ErrTotalTooLarge, "")
	for _, share := range []float64{0, 1e-7, -1, 5, math.NaN(), math.Inf(1)} {
		_, err := f.EndInterval(share)
		wantError(t, err, ErrShare, "")
	}
	before.Refused = 5
	wantEqual(t, must(f.Peek(0.000001)), before)
}
