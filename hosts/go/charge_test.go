package hotspot

import (
	"fmt"
	"math"
	"testing"
)

func TestARetryStormIsFoundOnlyWithACharge(t *testing.T) {
	for charge, want := range map[int64]Report{
		0: {Requests: 11, Total: 9000, Threshold: 1800, Counters: 3, Spots: []Spot{
			exactSpot("/video/a", 9000, 9000),
		}},
		1000: {Requests: 11, Total: 20_000, Threshold: 4000, Counters: 5, Spots: []Spot{
			exactSpot("/api/login", 10_000, 10_000), exactSpot("/video/a", 10_000, 10_000),
		}},
	} {
		f := newFinder(t, Options{Charge: charge})
		add(t, f, Request{"/video/a", 9000})
		add(t, f, repeated(10, Request{"/api/login", 0})...)
		wantEqual(t, must(f.Peek(0.2)), want)
	}
}

func TestAParentBearsItsChildrensChargesOnce(t *testing.T) {
	requests := append(repeated(3, Request{"/t/a", 0}), Request{"/t/b", 50}, Request{"/t/c", 50}, Request{"/u", 100})
	f := newFinder(t, Options{Charge: 100})
	for _, batch := range []int{6, 1} {
		addAll(t, f, requests, batch, 1)
		wantEqual(t, must(f.Bounds("/u")), exactly(200))
		wantEqual(t, must(f.EndInterval(0.3)), Report{Requests: 6, Total: 800, Threshold: 240, Counters: 6, Spots: []Spot{
			exactSpot("/t", 600, 300), exactSpot("/t/a", 300, 300),
		}})

		add(t, f)
		wantEqual(t, must(f.Peek(0.3)), Report{Threshold: 1, Counters: 1})
	}
}

func TestTheChargeOfAPathThatIsTooDeepIsTruncated(t *testing.T) {
	f := newFinder(t, Options{Charge: 10, MaxDepth: 2})
	add(t, f, Request{"/a/b/c", 0}, Request{"/a/b", 5})
	wantEqual(t, must(f.Peek(0.1)), Report{Requests: 2, Total: 25, Threshold: 3, Truncated: 10, Counters: 3, Spots: []Spot{
		exactSpot("/a/b", 25, 25),
	}})
}

func TestChargesAreFoldedAsBytesAre(t *testing.T) {
	charged := newFinder(t, Options{Charge: 100, Budget: 8, MaxDepth: 2})
	larger := newFinder(t, Options{Budget: 8, MaxDepth: 2})
	add(t, charged, Request{"/hot", 4900})
	add(t, larger, Request{"/hot", 5000})
	for i := range 1000 {
		add(t, charged, Request{fmt.Sprint("/p", i), 0})
		add(t, larger, Request{fmt.Sprint("/p", i), 100})
	}

	report := must(charged.Peek(0.01))
	wantEqual(t, report.Requests, 1001)
	wantEqual(t, report.Total, 105_000)
	wantEqual(t, report, must(larger.Peek(0.01)))
}

func TestMoreRequestsForTheSameBytesAreASurgeOnlyWithACharge(t *testing.T) {
	compare := func(charge int64) answer {
		f := withBaseline(t, Options{Charge: charge}, Request{"/a", 400}, Request{"/a", 400}, Request{"/b", 900})
		add(t, f, append(repeated(8, Request{"/a", 100}), Request{"/b", 900})...)
		return mustCompare(f.PeekAndCompare(0.1, 1))
	}
	wantEqual(t, compare(0).Surges, nil)

	got := compare(100)
	wantEqual(t, got.Requests, 9)
	wantEqual(t, got.BaselineTotal, 2000)
	wantEqual(t, got.Total, 2600)
	wantEqual(t, got.Threshold, 260)
	wantEqual(t, got.Surges, []Surge{exactSurge("/a", 1600, 1000, 600, 600)})
}

func TestAnEmptyReplyTakesACounterOnlyWithACharge(t *testing.T) {
	for charge, want := range map[int64]Report{
		0: {Requests: 1, Total: 0, Threshold: 1, Counters: 1},
		1: {Requests: 1, Total: 1, Threshold: 1, Counters: 2, Spots: []Spot{exactSpot("/a", 1, 1)}},
	} {
		f := newFinder(t, Options{Charge: charge})
		add(t, f, Request{"/a", 0})
		wantEqual(t, must(f.Peek(1)), want)
	}
}

// The paths take each of the ways that a request has into a parcel.
func TestAChargeIsLikeLargerRepliesHoweverTheyAreBatched(t *testing.T) {
	const charge = 2000
	requests, larger := oddPaths(20_000), oddPaths(20_000)
	for i := range requests {
		requests[i].Bytes *= int64(i % 3)
		larger[i].Bytes = requests[i].Bytes + charge
	}
	uncharged := newFinder(t, Options{Budget: 700})
	add(t, uncharged, larger...)
	want := must(uncharged.Peek(0.000001))

	f := newFinder(t, Options{Budget: 700, Charge: charge})
	for _, batch := range []int{1, 63, 64, 512, 513, len(requests)} {
		addAll(t, f, requests, batch, 1)
		wantEqual(t, must(f.EndInterval(0.000001)), want)
	}
}

func TestAChargeDoesNotMakeUpForANegativeCount(t *testing.T) {
	f := newFinder(t, Options{Charge: 100})
	wantError(t, f.Add([]Request{{"/a", 0}, {"/a", -1}}), ErrNegativeBytes, "request 1")
	wantEqual(t, must(f.Peek(1)), Report{Refused: 2, Threshold: 1, Counters: 1})
}

// If Go's sum and the library's disagreed, the finder would stop.
func TestChargesCountTowardOverflow(t *testing.T) {
	const charge = 1 << 53
	f := newFinder(t, Options{Charge: charge})
	empty := Request{"/a", 0}

	// The charges of 2,048 requests would wrap around to 0.
	for _, batch := range [][]Request{
		repeated(1024, empty), repeated(2048, empty), repeated(2049, empty), repeated(2, Request{"/a", 1<<62 - charge}),
		repeated(1024, Request{"/a", charge}), {{"/a", math.MaxInt64 - charge + 1}}, {{"/a", math.MaxInt64}},
	} {
		wantError(t, f.Add(batch), ErrTotalTooLarge, "")
	}

	add(t, f, repeated(1022, empty)...)
	wantError(t, f.Add([]Request{{"/a", charge}}), ErrTotalTooLarge, "")
	add(t, f, Request{"/a", charge - 1})
	wantError(t, f.Add([]Request{empty}), ErrTotalTooLarge, "")
	add(t, f)
	report := must(f.EndInterval(1))
	wantEqual(t, report.Requests, 1023)
	wantEqual(t, report.Total, math.MaxInt64)

	f = newFinder(t, Options{Charge: math.MaxInt64})
	wantError(t, f.Add(repeated(3, empty)), ErrTotalTooLarge, "")
	add(t, f, empty)
	wantEqual(t, must(f.Bounds("/a")), exactly(math.MaxInt64))
}
